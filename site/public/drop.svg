<svg xmlns="http://www.w3.org/2000/svg" viewBox="0 0 32 32"><path d="M16 2 25 16a10 10 0 1 1-18 0Z" fill="#6cc8f0"/></svg>
