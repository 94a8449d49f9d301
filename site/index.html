<!doctype html>
<html lang="en">
<head>
  <meta charset="utf-8">
  <meta name="viewport" content="width=device-width, initial-scale=1">
  <title>The Melting Hotel Sentence</title>
  <meta name="description" content="Melt one letter or word each day from a sentence carved in ice, and keep it grammatical.">
  <link rel="icon" href="/drop.svg">
  %SCRIPTS%
  %STYLES%
</head>
<body></body>
</html>
