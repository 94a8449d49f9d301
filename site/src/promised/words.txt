# A: adjective + adverb + early_adverb + modifier
STILL
# A: adjective + adverb + modifier
FAR FIRST HARD HIGH LATE LONG LOW
# AN: adjective + adverb + modifier
EARLY
# A: adjective + adverb + modifier + preposition
NEAR
# A: adjective + adverb + modifier + verb(base, nothing)
FAST LAST
# AN: adjective + early_adverb + modifier
EVEN ONLY
# A: adjective + modifier
BAD BAKING BALD BANGING BARE BARKING BASKING BATHING BATTING BEAMING BEGGING BEGINNING BELONGING
BENDING BETTER BETTING BIG BITING BITTER BLACK BLAND BLANK BLAZING BLEAK BLEATING BLEEDING BLENDING
BLIND BLINKING BLOND BLOOMING BLOSSOMING BLOWING BLUE BLUNT BLUSHING BOASTING BOILING BOLD BONY
BORING BOWING BRAGGING BRASH BRAVER BRAYING BREAKING BREATHING BREWING BRIEF BRIGHT BRIGHTER BRISK
BRITTLE BROAD BROKEN BROWN BUILDING BURNING BUSY CALLING CAMPING CARING CARVING CAWING CHANGING
CHANTING CHARMING CHATTERING CHATTING CHEAP CHEATING CHEERING CHEWING CHILLY CHIMING CHIRPING
CHOOSING CLAPPING CLEANER CLEANING CLEARING CLEVER CLIMBING CLINGING CLOSER CLOSING CLOUDY COLDER
COLDEST COMING COOING COOKING COOLING COPING COSY COUGHING COUNTING COWERING COY CRACKING CRACKLING
CRAFTY CRASHING CRAWLING CRAZY CREAKING CREAMY CREEPING CRISP CROSSING CRUDE CRUEL CRUMBLING CRYING
CURLING CURSING CURT CUTE DAFT DAMP DANCING DARING DARLING DARTING DAWNING DEAD DEAF DEAREST DEEP
DIGGING DIM DINING DIPPING DIRE DIRTY DIVING DOZING DRAB DRAINING DRAWING DREAMING DREAMY DRESSING
DRIFTING DRINKING DRIPPING DRIVING DRONING DROOPING DROPPING DROWNING DROWSY DRUMMING DRUNK DRYING
DULL DUSTY DYING FADING FAILING FAINT FALLEN FALLING FALSE FAMOUS FANCY FARING FARMING FASTING
FEASTING FIERCE FIGHTING FILLING FINE FINER FINISHING FIRM FISHING FITTING FLAPPING FLASHING FLEEING
FLICKERING FLOATING FLOODING FLOWERING FLOWING FLUTTERING FLYING FOLDING FOLLOWING FOND FORGETTING
FORMING FRAIL FRANK FREEZING FRESH FRIENDLY FROSTY FROWNING FROZEN FRYING FULL FUMING FUNNY GAINING
GASPING GATHERING GAZING GENTLE GLAD GLARING GLASSY GLEAMING GLIDING GLIMMERING GLINTING GLISTENING
GLITTERING GLOATING GLOWERING GLOWING GOING GOLDEN GOOD GRAND GRASSY GRAY GRAZING GREAT GREEDY GREEN
GREY GRIM GRINDING GRINNING GROANING GROWING GROWLING GRUMBLING GUESSING HAILING HAIRY HALE HANDY
HANGING HAPPENING HAPPY HARDY HARSH HASTY HATCHING HEALING HEALTHY HEARING HEARTY HEATING HEAVY
HELPING HIDDEN HIDING HIKING HOARSE HOBBLING HOLLOW HOLY HOOTING HOPING HOPPING HOT HOVERING HOWLING
HUGE HUMBLE HUMMING HUNGRY HUNTING HURRYING HURTING JOINING JOKING JOLLY JUMPING KEEN KICKING KIND
KISSING KNEELING KNITTING KNOCKING KNOWING LAGGING LAME LANDING LAPPING LARGE LASTING LAUGHING LAZY
LEADING LEAKING LEANING LEAPING LEARNING LEAVING LIGHTER LIMPING LINGERING LISTENING LITTLE LIVELY
LIVING LONE LONELY LOOKING LOOMING LOSING LOUD LOVELY LOVING LOWLY LOYAL LUCKY LURKING LUSH LYING
MAD MAIN MARCHING MARRYING MATCHING MATTERING MEAN MEEK MEETING MELTING MERE MERRY MIGHTY MILD
MISSING MISTY MIXING MOANING MODEST MOIST MOOING MOPING MOSSY MOUNTING MOURNING MOVING MOWING MUDDY
MUSING MUTE NAPPING NARROW NEAT NESTING NEW NEXT NICE NOBLE NODDING NOISY NORTHERN NOTING PACKING
PALE PANTING PARING PARKING PARTING PASSING PATTERING PAUSING PAYING PEALING PEEKING PEELING PEEPING
PEERING PERT PICKING PIED PINCHING PINING PINK PITCHING PLANNING PLAYING PLEADING PLEASANT PLEASING
PLOWING PLUCKY PLUMP PLUSH POINTING POKING POLAR POLITE POOR POPPING POSING POUNCING POUNDING
POURING POUTING PRANCING PRATING PRAYING PREACHING PRESSING PRETTY PRIM PRIME PRINTING PROUD
PROWLING PRYING PULLING PURE PURRING PUSHING QUAINT QUAKING QUICK QUIET RACING RAGING RAINING RAINY
RAMBLING RANGING RANTING RAPID RAPPING RAPT RARE RASH RAVING RAW REACHING READY REAL RED REELING
REIGNING RELYING REMAINING REMEMBERING RESTING RETURNING RHYMING RICH RIDING RIGHT RINGING RIPE
RIPPING RISING ROAMING ROARING ROASTING ROCKING ROLLING ROOSTING ROSY ROTTING ROUGH ROUND ROVING
ROWING ROYAL RUDE RULING RUMBLING RUNNING RUSHING RUSTING RUSTY SACRED SAD SAFE SAGGING SAILING
SALTY SAME SANDY SANE SCANT SCARCE SCARY SCATTERING SCORING SCOWLING SCRATCHING SCREAMING SEARCHING
SEEING SEEPING SELLING SERVING SETTLING SEWING SHADY SHAGGY SHAKING SHALLOW SHARING SHARP SHATTERING
SHAVING SHEER SHIFTING SHIMMERING SHINING SHINY SHIVERING SHOOTING SHORT SHOUTING SHOWING SHRINKING
SHUTTING SHY SICK SIGHING SIGNING SILENT SILLY SIMPLE SINGING SINKING SINNING SIPPING SITTING
SKATING SKIING SKIPPING SLAMMING SLAYING SLEEK SLEEPING SLEEPY SLENDER SLICK SLIDING SLIGHT SLIM
SLIPPING SLOPING SLOWER SLOWING SLUMBERING SLUMPING SLY SMALL SMART SMASHING SMELLING SMILING
SMOKING SMOOTH SNAPPING SNEAKING SNEERING SNEEZING SNORING SNOWING SNOWY SNUG SOAKING SOARING
SOBBING SOBER SOFT SOLE SOLID SORRY SOUR SPARING SPARKING SPARKLING SPARRING SPARSE SPEAKING
SPELLING SPILLING SPINNING SPITTING SPLASHING SPLAYING SPLITTING SPOILING SPRAYING SPREADING
SPRINGING SPRINTING SPROUTING SPRY SPYING STAID STALE STALKING STAMPING STANDING STARING STARK
STARRING STARRY STARTING STARTLING STARVING STAYING STEADY STEALING STEAMING STEAMY STEEP STEERING
STEPPING STERN STEWING STICKING STINGING STIRRING STONY STOOPING STOPPING STORMY STOUT STRAINING
STRANGE STRAYING STREAMING STRETCHING STRICT STRIDING STRIKING STROLLING STRONG STRONGER STUDYING
STUMBLING SUDDEN SULKING SUNNY SURE SWALLOWING SWARMING SWAYING SWEARING SWEATING SWEEPING SWEET
SWELLING SWIFT SWIGGING SWIMMING SWINGING SWITCHING SWOOPING TALKING TALL TASTING TEACHING TEAMING
TEARING TEEMING TENDER THAWING THICK THIN THINKING THIRSTY THRIVING THUNDERING TICKING TIDY TIGHT
TILTING TIMID TINGLING TINY TIPPING TIRING TOILING TORN TOSSING TOUCHING TOUGH TOURING TOWERING
TRADING TRAILING TRAINING TRAVELING TREADING TREMBLING TRICKLING TRIPPING TRUE TRUSTY TRYING TUGGING
TUMBLING TUNING TURNING TWINKLING TWISTING TWITCHING VAIN VANISHING VAST VISITING WADING WAGGING
WAILING WAITING WAKING WALKING WALLOWING WAN WANDERING WANING WARMING WARNING WARY WASHING WASTING
WATCHING WAVERING WAVING WEAK WEALTHY WEARY WEAVING WEE WEEPING WEIRD WESTERN WET WHINING WHISPERING
WHISTLING WHITE WHOLE WICKED WIDE WILD WILTING WILY WINCING WINDING WINDY WINKING WINNING WISE WISER
WISHING WITTY WONDERING WOODEN WORKING WORN WORRYING WORST WRITING WRONG WRY YAWNING YEARNING
YELLING YELLOW YIELDING YOUNG YOUNGER
# AN: adjective + modifier
ABLE ACHING ACTING AGING AGREEING AIMING AIRY AMBER AMBLING ANCIENT ANGRY ANSWERING APPEARING APT
ARCTIC ARRIVING ASKING EAGER EARTHY EASTERN EASY EATING EBBING EMPTY ENDING ENTERING ERRING ESCAPING
EVIL HONEST ICY IDLE ILL INNER IRATE ITCHING OBEYING ODD OLD OLDER OLDEST OPENING ORDERING UGLY
# A: adjective + modifier + noun(mass)
CALM COLD DARK FAT GOLD READING SILVER
# AN: adjective + modifier + noun(mass) + noun(singular)
IRON
# A: adjective + modifier + noun(mass) + noun(singular) + verb(base, object)
LIGHT
# A: adjective + modifier + noun(singular)
CHIEF DEAR FAIR FLAT FLEET GIANT GRAVE PAINTING PATIENT PLAIN SAGE SECRET SORE STABLE STRANGER TART
WEDDING
# AN: adjective + modifier + noun(singular)
ELDER OTHER
# A: adjective + modifier + noun(singular) + preposition
PAST
# A: adjective + modifier + noun(singular) + verb(base, nothing) + verb(base, object)
CROSS
# A: adjective + modifier + verb(base, nothing)
LEAN LIVE STRAY
# A: adjective + modifier + verb(base, nothing) + verb(base, object)
CLEAN CLEAR CLOSE COOL DRY FIT SLOW WARM
# AN: adjective + modifier + verb(base, nothing) + verb(base, object)
OPEN
# A: adjective + modifier + verb(base, object)
BEST BRAVE FREE LOWER SPARE TAME TAN TRIM
# A: adjective + modifier + verb(past, nothing) + verb(past, object)
BAKED BANGED BATHED BATTED BEGGED BLENDED BOILED BREATHED BREWED BURNED CALLED CARVED CHANGED
CHANTED CHEATED CHEERED CHEWED CLAPPED CLEANED CLEARED CLIMBED CLOSED COOKED COOLED COUNTED CRACKED
CRASHED CROSSED CRUMBLED CURLED CURSED DANCED DIPPED DRAINED DRESSED DRIED DROPPED DROWNED DRUMMED
FAILED FARMED FILLED FINISHED FISHED FITTED FLAPPED FLASHED FLOATED FLOODED FOLDED FOLLOWED FORMED
FRIED GAINED GATHERED GRAZED GUESSED HATCHED HEALED HEATED HELPED HUMMED HUNTED HURRIED JOINED
JUMPED KICKED KISSED KNITTED KNOCKED LANDED LAPPED LEARNED LEFT LOST MARRIED MATCHED MELTED MISSED
MIXED MOUNTED MOURNED MOVED MOWED NOTED PACKED PAINTED PARKED PARTED PASSED PEELED PICKED PINCHED
PITCHED PLANNED PLAYED PLOWED POINTED POKED POPPED POUNDED POURED PREACHED PRESSED PRIED PRINTED
PULLED PUSHED RACED RANGED RAPPED REACHED REELED REMEMBERED RESTED RETURNED RHYMED RIPPED ROASTED
ROCKED ROLLED ROWED RULED RUSHED SAILED SCATTERED SCORED SCRATCHED SEARCHED SERVED SETTLED SEWED
SHARED SHATTERED SHAVED SHIFTED SHOWED SIGNED SIPPED SKIPPED SLOWED SMASHED SMELLED SMOKED SNAPPED
SOAKED SPARKED SPELLED SPIED SPILLED SPLASHED SPLAYED SPOILED SPRAYED STALKED STAMPED STARTED
STARVED STEAMED STEERED STEWED STIRRED STOPPED STRAINED STRETCHED STUDIED SWALLOWED SWELLED SWIGGED
SWITCHED TASTED THAWED TILTED TIPPED TIRED TOSSED TOUCHED TOURED TRADED TRAILED TRAINED TRIED TUGGED
TUNED TWISTED VISITED WAGGED WALKED WARMED WARNED WASHED WASTED WATCHED WAVED WHISPERED WHISTLED
WORRIED YIELDED
# AN: adjective + modifier + verb(past, nothing) + verb(past, object)
ACTED AGED AIMED ANSWERED ASKED ENDED ENTERED ESCAPED OBEYED OPENED ORDERED
# A: adjective + modifier + verb(past, nothing) + verb(past, object) + verb(past, quality)
TURNED
# A: adjective + modifier + verb(past, object)
BAGGED BANDIED BANNED BARRED BESTED BLAMED BLESSED BLOCKED BOARDED BORED BORROWED BOTHERED BRAIDED
BRANDED BRAVED BRUSHED BUGGED BURIED CANED CAPPED CARRIED CARTED CHAINED CHARMED CHASED CHILLED
CLAIMED CLASPED COATED COMBED COVERED CRAFTED CRAVED CROWNED CRUSHED CURED DARED DENTED DRAGGED
DREADED DUSTED FACED FANNED FEARED FENDED FETCHED FIXED FLATTERED FLAYED FORCED FORGED FREED FUNDED
GRABBED GRANTED GRATED GREETED GRIPPED GUARDED GUIDED HANDED HARMED HATED HAUNTED HEAPED HEEDED
HERDED HIRED HOARDED HOSTED HUGGED LACED LACKED LASHED LEASED LICKED LIFTED LIKED LINED LISTED
LOADED LOCKED LOVED LOWERED MARKED MASKED MENDED MINDED MOPPED NAMED NEEDED NETTED PAINED PANNED
PARED PATTED PETTED PINNED PITIED PLACED PLANED PLANTED PLATED PLEASED PLIED PLOTTED PLUCKED POTTED
PRAISED PRICED PRIZED RAIDED RAISED RAKED RAMMED RATED REAPED RENTED RIGGED RIMMED ROBBED RUBBED
RUINED SACKED SAPPED SATED SAVED SCALDED SCARED SCOLDED SCRAPED SEALED SEATED SHADED SHAPED SHOVED
SLAPPED SLICED SNARED SOLVED SORTED SOWED SPARED SPAYED SPEARED SPICED SPLICED SPOTTED STACKED
STAINED STARTLED STASHED STATED STOCKED STORED STRANDED STRANGLED STRAPPED STRIPPED STROKED SUED
SUITED TAMED TANNED TAPED TAPPED TARRED TEASED TENDED TESTED THANKED TIED TOASTED TOWED TRACED
TRACKED TRAPPED TREATED TRICKED TRIMMED TRUSTED USED WANTED WATERED WEEDED WHETTED WHIPPED WINGED
WRAPPED
# AN: adjective + modifier + verb(past, object)
ADDED ADMIRED ADORED AIDED ALLOWED ANGERED APED ARMED EARNED EASED EDGED EYED ICED OILED OWED OWNED
# A: adverb
BADLY BOLDLY BRAVELY BRIGHTLY CALMLY CLOSELY COLDLY DAILY DEEPLY DIMLY FONDLY FOREVER FREELY GAILY
KINDLY LATELY LATER LAZILY LIGHTLY LOUDLY MADLY MEEKLY MERRILY NEATLY NICELY NIGHTLY NORTH PLAINLY
PROUDLY QUICKLY RIGHTLY RUDELY SADLY SAFELY SHARPLY SHYLY SILENTLY SLIGHTLY SLYLY SOMETIMES SOUTH
STERNLY STRANGELY SWEETLY SWIFTLY TIGHTLY TODAY TOGETHER TONIGHT TOO TWICE WARMLY WEAKLY WEST WILDLY
WISELY YEARLY
# AN: adverb
AGAIN ALOUD APART ASHORE ASIDE EASILY EAST IDLY INDOORS ODDLY OPENLY
# A: adverb + early_adverb
BARELY CLEARLY DEARLY GENTLY GLADLY NOW QUIETLY RARELY SLOWLY SOFTLY SOON THEN
# AN: adverb + early_adverb
OFTEN ONCE
# A: adverb + noun(singular)
WELL
# A: adverb + noun(singular) + place_adverb
BACK HOME
# A: adverb + place_adverb
HERE NEARBY THERE
# AN: adverb + place_adverb
ALONE AWAY OUT OUTSIDE
# A: adverb + place_adverb + preposition
DOWN
# AN: adverb + place_adverb + preposition
INSIDE UP
# A: adverb + preposition
BELOW
# AN: adverb + preposition
AROUND OFF
# A: coordinator
BUT YET
# AN: coordinator
OR
# AN: coordinator + pairing
AND
# A: determiner(any_amount)
HIS MY NO THE THEIR THY YOUR
# AN: determiner(any_amount)
ANY ITS OUR
# A: determiner(any_amount) + object_pronoun
HER
# A: determiner(any_amount) + object_pronoun + subject_pronoun(plural)
SOME
# AN: determiner(one)
A AN ANOTHER EACH EVERY
# A: determiner(one) + noun(singular)
ONE
# A: determiner(one_or_mass) + object_pronoun + subject_pronoun(third)
THAT THIS
# A: determiner(several)
FIVE FORTY FOUR NINE SEVEN SIX TEN THREE TWO
# AN: determiner(several)
EIGHT
# A: determiner(several) + object_pronoun + subject_pronoun(plural)
BOTH MANY THESE THOSE
# AN: determiner(several) + object_pronoun + subject_pronoun(plural)
ALL
# A: determiner(several) + subject_pronoun(plural)
FEW
# A: early_adverb
JUST NEARLY NEVER REALLY
# AN: early_adverb
ALMOST ALSO ALWAYS EVER
# A: interjection
HA HI HO LO
# AN: interjection
AH ALAS O OH OW
# A: modal
CANNOT COULD MAY MIGHT MUST SHALL SHOULD WILL WOULD
# A: modal + noun(singular)
CAN
# A: modal + verb(past, object)
DID
# A: modifier + noun(mass) + noun(singular)
GLASS NIGHT PAPER STONE SUMMER WINTER
# A: modifier + noun(mass) + noun(singular) + verb(base, nothing)
SNOW SPRING
# AN: modifier + noun(mass) + noun(singular) + verb(base, object)
ICE
# A: modifier + noun(singular)
MORNING RIVER SEA
# AN: modifier + noun(singular)
EVENING
# A: negation
NOT
# A: noun(mass)
BLOOD BRAN BRASS BREAD BRINE BROTH BUTTER CANDY CASH CHALK CLAY CLOVER COCOA COFFEE COPPER CORN
CREAM DEW DIRT DUSK FAME FLOUR FOAM FOOD FUN GAS GINGER GLOOM GLUE GRACE GRASS GRAVEL GRIEF HASTE
HAY HEALTH HEATHER HONEY HUNGER JUICE KIN LARD LAUGHTER LEATHER LINEN LORE LUCK MAGIC MAIL MARBLE
MEAD MEAT MILK MONEY MOONLIGHT MOSS MUD MUSIC NATURE NOON PASTE PEACE PEAT PEPPER PI POETRY PORK
PRIDE PROSE RICE RIME ROE RUBBLE RUM RYE SALT SAUCE SHAME SILENCE SILK SILT SLEET SLUSH SOAP SOIL
SOOT SPEED SPITE STARLIGHT STEEL SUGAR SUNLIGHT TAT TIMBER TREASON TWINE WAX WEALTH WEATHER WHEAT
WHEY WISDOM WOOL WRATH YEAST
# AN: noun(mass)
ASH AWE EARTH IRE IVY
# A: noun(mass) + noun(plural) + noun(singular) + verb(base, nothing) + verb(base, object)
FISH
# A: noun(mass) + noun(singular)
BEAUTY BEER BRANDY CHANCE CHEESE CLOTH COAL COLOR COMFORT DANGER DEATH DELIGHT DESIRE DINNER DOUBT
FATE FIRE FOG FROST FRUIT FUR GIN GRAIN HAIR HAM HEAVEN JAM JOY LIFE MEMORY METAL MINT MIST NOISE
POWER ROPE SAND SENSE SKILL SKIN SLATE SONG SORROW SOUP SPACE SPORT STRAW SUPPER TEA TIME TIN
TREASURE TROUBLE TRUTH WINE WIRE WIT WOE WOOD YARN YOUTH
# AN: noun(mass) + noun(singular)
AIR ALE ART INK ORE
# A: noun(mass) + noun(singular) + verb(base, nothing)
BARK CARE DAWN HOPE RAIN TALK WONDER WORK
# A: noun(mass) + noun(singular) + verb(base, nothing) + verb(base, object)
CHANGE LAND PAINT PLAY REST ROCK STEW TASTE TRADE WIND
# AN: noun(mass) + noun(singular) + verb(base, nothing) + verb(base, object)
AGE
# A: noun(mass) + noun(singular) + verb(base, object)
FEAR FORCE LOVE PAIN SHADE SPICE STRING WATER
# AN: noun(mass) + noun(singular) + verb(base, object)
OIL
# A: noun(mass) + noun(singular) + verb(past, nothing)
THOUGHT
# A: noun(mass) + noun(singular) + verb(past, nothing) + verb(past, object)
GROUND
# A: noun(mass) + verb(base, nothing)
HAIL RAGE RUST SLEEP SWEAT THUNDER
# A: noun(mass) + verb(base, nothing) + verb(base, object)
HEAT HELP LEAD SMOKE SPRAY STEAM
# A: noun(mass) + verb(base, object)
BLAME DREAD DUST HARM HATE LACE PITY PRAISE RENT SAP TAR TOAST TRUST USE
# AN: noun(mass) + verb(base, object)
ANGER EASE
# A: noun(plural)
BABIES BACKS BADGERS BADGES BAKERS BALLOONS BALLS BANDITS BANDS BANKERS BANKS BANNERS BARBS BARDS
BARGES BARNS BARONS BASES BASINS BASKETS BATHERS BATHS BAYS BEACHES BEADS BEAKS BEANS BEARDS BEARERS
BEASTS BEATERS BEAUTIES BEAVERS BEDS BEERS BEES BEETLES BEETS BELLS BELTS BENCHES BERRIES BIDS BIKES
BILLS BINS BIRCHES BIRDS BITS BLADES BLANKETS BLASTS BLIZZARDS BOARS BOAS BOATS BODIES BOGS BOLTS
BONDS BONES BOOKS BOOTS BORDERS BOSSES BOTS BOTTLES BOUGHS BOULDERS BOWLS BOXES BOYS BRADS BRAINS
BRAKES BRANCHES BRANDIES BRAS BRATS BREATHS BREEZES BRICKS BRIDES BRIDGES BRIGS BRIMS BROOKS BROOMS
BROTHERS BROWS BUCKETS BUDS BULLS BUNCHES BUNS BUSES BUSHES BUTTONS CABINS CABLES CABS CAFES CAGES
CAKES CALVES CAMELS CAMPERS CANALS CANDLES CANOES CANS CAPES CAPTAINS CARDS CAROLS CARPETS CARPS
CARROTS CARS CARVERS CASES CASKS CASTLES CATS CAVES CELLARS CELLS CHAIRS CHAMPS CHANCES CHAPS CHARTS
CHASERS CHEEKS CHEESES CHEFS CHESTS CHICKS CHIEFS CHILDREN CHIMNEYS CHINS CHIPS CHOIRS CHORDS CHORES
CHURCHES CITIES CLAMPS CLAMS CLANS CLASSES CLAWS CLIFFS CLIPS CLOAKS CLOCKS CLODS CLOTHS CLOTS
CLOUDS CLOWNS CLUBS CLUES COACHES COALS COASTS COBS CODES COILS COINS COLORS COLTS COMETS COMFORTS
CONES CONS COOTS COPS CORDS CORES CORKS CORNERS COTS COTTAGES COUCHES COUNTIES COUNTRIES COURTS
COUSINS COVES COWS CRABS CRADLES CRANES CRATERS CRATES CREEKS CRESTS CREWS CRIBS CRIMES CROOKS CROPS
CROWDS CROWS CRUMBS CRUSTS CRYSTALS CUBES CUBS CUES CUPS CURS CURTAINS CURVES DADS DAMES DAMS
DANCERS DANGERS DATES DAUGHTERS DAYS DEALS DEANS DEARS DEATHS DECKS DEEDS DELIGHTS DENS DESERTS
DESIRES DESKS DESSERTS DEVILS DIALS DIAMONDS DINERS DINNERS DISHES DITCHES DIVERS DOCKS DOCTORS DOGS
DOLLS DOMES DONS DOORS DOSES DOTS DOUBTS DOVES DRAGONS DRAKES DRAMS DRAWERS DREAMERS DRIFTERS
DRIVERS DUCKS DUKES DUNES EWES FABLES FACTS FADS FAIRIES FAIRS FAMILIES FANGS FARMERS FATES FATHERS
FAWNS FEATHERS FEATS FEES FEET FELLOWS FENCES FENS FERNS FERRIES FESTS FIDDLES FIELDS FIENDS
FIGHTERS FIGS FILES FINCHES FINDERS FINGERS FINS FIRES FIRS FISTS FJORDS FLAGS FLAKES FLAMES FLATS
FLAWS FLEAS FLEETS FLIGHTS FLOCKS FLOES FLOORS FLUTES FOALS FOES FOGS FOOLS FORESTS FORKS FORTS
FOUNTAINS FOWLS FOXES FRAMES FRIENDS FRIGHTS FROGS FROSTS FRUITS FURS GAMES GANDERS GAPS GARDENERS
GARDENS GATES GEESE GEMS GENTS GHOSTS GIANTS GIFTS GINS GIRLS GLACIERS GLADES GLASSES GLENS GLIDERS
GLOBES GLOVES GOALS GOATS GODS GOWNS GRAINS GRAPES GRAVES GRIDS GROOMS GROUNDS GROVES GROWERS GUESTS
GULLS GUNS GUSTS GUTS HAIRS HALLS HAMS HARBORS HARES HARPS HARTS HATS HAWKS HEADS HEARTHS HEARTS
HEATERS HEATHS HEAVENS HEDGES HEELS HENS HERBS HERONS HILLS HINTS HIPS HIVES HOES HOGS HOLES HOMES
HOODS HOOKS HORNS HORSES HOSES HOSTELS HOTELS HOUNDS HOUSES HUBS HUES HUNTERS HUSBANDS HUTS HYMNS
JAMS JARS JAWS JAYS JESTERS JETS JEWELS JOBS JOURNEYS JOYS JUDGES JUGS KETTLES KEYS KIDS KINGS
KITCHENS KITES KITS KITTENS KNEES KNIGHTS KNIVES KNOTS LABS LADDERS LADIES LADLES LADS LAIRS LAKES
LAMBS LAMPS LANCES LANES LANTERNS LARKS LATCHES LAWNS LAWS LAYERS LEADERS LEDGES LEGS LEMONS LESSONS
LETTERS LEVERS LIARS LIDS LILIES LIMBS LIMES LINERS LINKS LIONS LIPS LISTENERS LOANS LOAVES LOBBIES
LODGERS LODGES LOFTS LOGS LOONS LOOPS LORDS LOTS LOVERS LUTES MAIDENS MAIDS MANES MANORS MAPLES MAPS
MARES MARKETS MARSHES MAS MASTERS MASTS MATES MATS MEADOWS MEALS MELONS MEMORIES MEN METALS MICE
MILES MILLERS MILLS MINERS MINES MINISTERS MINSTERS MINTS MINUTES MIRRORS MISTS MITTENS MOATS MOLES
MOMENTS MONKEYS MONKS MONSTERS MONTHS MOODS MOONS MOORS MORNINGS MOTELS MOTES MOTHERS MOTHS MOUNDS
MOUNTAINS MOUTHS MUGS MULES NAILS NECKS NEEDLES NEIGHBORS NIECES NIGHTS NOISES NOSES NOVELS NUNS
NURSES NUTS ONES PACTS PADS PAGES PAILS PAINTERS PAINTINGS PAIRS PALACES PALMS PALS PANELS PANES
PAPERS PARENTS PARROTS PARTIES PAS PASTS PATCHES PATES PATHS PATIENTS PATRONS PAWNS PAWS PEACHES
PEAKS PEARLS PEARS PEAS PEASANTS PEBBLES PEGS PENGUINS PENS PEOPLE PESTS PETALS PHEASANTS PIANOS
PICS PICTURES PIECES PIERS PIES PIGS PIKES PILES PILLARS PILLOWS PILLS PILOTS PINTS PIPERS PIPES
PIRATES PITCHERS PITS PLAINS PLANETS PLANKS PLANTERS PLATTERS PLAYERS PLEAS PLOVERS PLUMES PLUMS
PODS POEMS POETS POLES PONDS PONIES POOLS PORCHES PORTERS PORTS POSTERS POSTS POTTERS POWERS PRANKS
PRAWNS PRAYERS PREACHERS PRESENTS PRIESTS PRIGS PRINCES PRINCESSES PRINTERS PUDDLES PUFFINS PUNS
PUPILS PUPPETS PUPS QUEENS QUESTIONS QUESTS QUILTS RABBITS RACERS RACKS RAFTS RAGS RAILS RAMPS
RANCHES RANGERS RANKS RATS RAVENS RAYS READERS REALMS REAMS REASONS REEDS REEFS RIBS RIDDLES RIDERS
RIDGES RIFTS RINKS RITES RIVERS ROADS ROBES ROBINS ROCKETS RODS ROOFS ROOKS ROOMS ROOSTERS ROOTS
ROPES ROSES ROUTES ROVERS ROWERS RUGS RULERS RUNES RUNNERS SADDLES SAGES SAILORS SAINTS SALES SANDS
SAUNAS SAWS SCALES SCARS SCARVES SCENTS SCHOOLS SCOUTS SCRAPS SCREENS SEAMS SEAS SEASONS SECRETS
SEEDS SEERS SENSES SENTENCES SERVANTS SHADOWS SHARDS SHARKS SHEETS SHELLS SHELVES SHEPHERDS SHIELDS
SHINS SHIPS SHIRTS SHOES SHOPS SHORES SHOTS SHOULDERS SHOVELS SHOWERS SHRUBS SIDES SIGHTS SINGERS
SINNERS SIRENS SIRS SISTERS SITES SKATERS SKIERS SKIES SKILLS SKINS SKIRTS SLABS SLATES SLEDGES
SLEDS SLEEPERS SLEEVES SLEIGHS SLIPPERS SLIVERS SLOTS SNACKS SNAILS SNAKES SNOWFLAKES SNOWMEN SOCKS
SOFAS SOLDIERS SONGS SONS SORES SORROWS SOULS SOUPS SPACES SPADES SPANS SPARROWS SPAS SPIDERS SPIKES
SPINES SPIRES SPIRITS SPOONS SPORTS SPOUTS SPRIGS SPRITES SPRUCES SQUIRRELS STABLES STAGES STAGS
STAIRS STAKES STALLS STARLINGS STATIONS STATUES STEAKS STEAMERS STEEDS STEMS STITCHES STOATS STONES
STOOLS STORIES STORKS STORMS STOVES STRANGERS STRANGLERS STRAWS STREAMERS STREETS STRIPES STUDENTS
SUITORS SUMMERS SUMS SUNS SUPPERS SWAMPS SWANS SWEATERS SWORDS TABLES TABS TACKS TAGS TAILORS TAILS
TALES TANKS TARES TARTS TASKS TEACHERS TEAS TEES TEETH TENANTS TENTS TERNS THIEVES THINGS THORNS
THOUGHTS THREADS THREATS THRONES THRUSHES THUMBS TICKETS TIDES TIERS TIGERS TILES TIMES TINS TOADS
TOES TOMBS TONES TONGUES TONS TOOLS TOPS TORCHES TOURISTS TOWELS TOWNS TOYS TRAINERS TRAMPS TRAMS
TRAVELERS TRAYS TREASURES TREES TRIALS TRIBES TROLLS TROUBLES TRUCKS TRUMPETS TRUNKS TRUTHS TUBES
TUBS TULIPS TWIGS TWINS VALES VALLEYS VANS VASES VATS VEILS VERSES VESTS VETS VILLAGES VINES VIOLETS
VIOLINS VISITORS VOICES VOLES VOWELS VOWS WAGES WAGONS WAITERS WALKERS WALLS WALRUSES WANDERERS
WANDS WARDENS WARDS WARS WASPS WATCHERS WAYS WEAVERS WEBS WEDDINGS WEEKS WELLS WHALES WHEELS
WHISKERS WIGS WILLOWS WINDOWS WINES WINNERS WINTERS WIRES WITCHES WITS WIVES WIZARDS WOES WOLVES
WOMEN WOODS WORDS WORKERS WORLDS WORMS WOUNDS WREATHS WRECKS WRENS WRISTS WRITERS YARDS YARNS YEARS
YOUTHS
# AN: noun(plural)
ACES ACORNS ACRES ACTORS ADS AIDES AIRS ALES ALLEYS ALLIES ANCHORS ANGELS ANGLES ANIMALS ANKLES
ANTLERS ANTS APPLES APRONS ARCHERS ARCHES ARCS AREAS ARKS ARMIES ARROWS ARTISTS ARTS AUNTS AURORAS
AXES EAGLES EARLS EARS EASELS EELS EGGS ELBOWS ELDERS ELMS ELVES EMBERS ENGINES ERAS EVENINGS EVENTS
EVES HEIRS HOURS ICICLES IDEAS IGLOOS IMPS INCHES INKS INNS IRONS ISLANDS ISLES OAKS OARS OATHS OATS
OCEANS ODES OMENS ONIONS ORANGES ORCHARDS ORES ORGANS OTHERS OTTERS OVENS OWLS OWNERS OXEN UNCLES
URNS
# A: noun(plural) + noun(singular)
BASS COD DEER MOOSE REINDEER SALMON SHEEP TROUT
# AN: noun(plural) + noun(singular)
ELK
# A: noun(plural) + verb(third, nothing)
BARKS BEAMS BLAZES BLOOMS BLOSSOMS BOASTS BOWS CAMPS CARES CHATS CHIMES CREAKS CRIES DARTS DAWNS
DIVES DREAMS DRIFTS DRIPS DRONES FALLS FEASTS FLOWERS FLOWS FROWNS GLEAMS GLOWS GRINS GROWLS HOPES
HOPS HOWLS JOKES LAUGHS LEAKS LEAPS LIES LIVES LOOMS MOANS MUSES NAPS NESTS NODS PEALS PINES POSES
RAINS RANTS ROARS ROOSTS SCREAMS SHIVERS SHOUTS SIGHS SINS SKATES SKIS SLIPS SLOPES SMILES SNEERS
SNORES SNOWS SOBS SPARS SPRINGS SPRINTS SPROUTS STANDS STARES STARS STEPS STREAMS SWARMS TALKS TEAMS
TICKS TOWERS TRIPS TWITCHES WINKS WISHES WONDERS WORKS
# AN: noun(plural) + verb(third, nothing)
ACHES ITCHES
# A: noun(plural) + verb(third, nothing) + verb(third, object)
BANGS BATS BENDS BETS BITES BLOWS BREAKS CALLS CHANGES CHANTS CHEATS CHEERS CLAPS CLIMBS COOKS
COUNTS CRACKS CROSSES CURLS CURSES DANCES DIPS DRAINS DRESSES DRINKS DRIVES DROPS DRUMS FARMS FIGHTS
FLAPS FLIES FLOATS FLOODS FOLDS FORMS HUNTS KISSES LANDS LAPS LEAVES MATCHES MOUNTS NOTES PACKS
PAINTS PARKS PARTS PLANS PLAYS PLOWS POINTS POUNDS PRINTS RACES RANGES REELS RESTS RHYMES RIDES
RINGS ROASTS ROCKS ROLLS ROWS RULES RUNS SAILS SCORES SHARES SHOOTS SHOWS SIGNS SINKS SIPS SLIDES
SPARKS SPELLS SPIES SPINS STAMPS STARTS STEWS STICKS STINGS STOPS STRAINS SWALLOWS SWIGS SWINGS
SWITCHES TASTES TEARS THAWS TIPS TOURS TRADES TRAILS TRAINS TUNES VISITS WAGS WAKES WALKS WATCHES
WAVES WHISPERS WINDS WINS
# AN: noun(plural) + verb(third, nothing) + verb(third, object)
ACTS AGES AIMS ANSWERS ENDS ORDERS
# A: noun(plural) + verb(third, nothing) + verb(third, object) + verb(third, quality)
TURNS
# A: noun(plural) + verb(third, object)
BAGS BANS BARS BEARS BEATS BLOCKS BOARDS BORES BOTHERS BRAIDS BRANDS BRUSHES BUGS CANES CAPS CARTS
CHAINS CHARMS CHASES CHILLS COATS COMBS COVERS CRAFTS CROWNS CURES CUTS DENTS DOES FACES FANS FEARS
FLINGS FORCES FORGES GRATES GUARDS GUIDES HANDS HEAPS HERDS HOSTS HUGS LEASES LIFTS LIGHTS LINES
LISTS LOCKS LOVES MARKS MASKS MINDS MOPS NAMES NETS PAINS PANS PETS PINS PLACES PLANES PLANTS PLATES
PLOTS POTS PRICES PRIZES RAIDS RAKES RAMS RATES RIGS RIMS RUINS SACKS SEALS SEATS SETS SHADES SHAPES
SHEDS SLICES SLINGS SNARES SORTS SOWS SPEARS SPICES SPOTS STACKS STAINS STATES STORES STRANDS STRAPS
STRINGS STRIPS STROKES SUITS TAPES TAPS TESTS TIES TRACES TRACKS TRAPS TREATS TRICKS WATERS WEEDS
WHIPS WINGS
# AN: noun(plural) + verb(third, object)
AIDS APES ARMS EDGES EYES ICES OILS
# A: noun(plural) + verb(third, quality)
SOUNDS
# A: noun(singular)
BABY BADGE BADGER BAKER BALL BALLOON BAND BANDIT BANK BANKER BANNER BARB BARD BARGE BARN BARON BASE
BASIN BASKET BATH BATHER BAY BEACH BEAD BEAK BEAN BEARD BEARER BEAST BEATER BEAVER BED BEE BEET
BEETLE BELL BELT BENCH BERRY BID BIKE BILL BIN BIRCH BIRD BLADE BLANKET BLAST BLIZZARD BOA BOAR BOAT
BODY BOG BOLT BOND BONE BOOK BOOT BORDER BOSS BOT BOTTLE BOUGH BOULDER BOWL BOX BOY BRA BRAD BRAIN
BRAKE BRANCH BRAT BREATH BREEZE BRICK BRIDE BRIDGE BRIG BRIM BROOK BROOM BROTHER BROW BUCKET BUD
BULL BUN BUNCH BUS BUSH BUTTON CAB CABIN CABLE CAFE CAGE CAKE CALF CAMEL CAMPER CANAL CANDLE CANOE
CAPE CAPTAIN CAR CARD CAROL CARP CARPET CARROT CARVER CASE CASK CASTLE CAT CAVE CELL CELLAR CHAIR
CHAMP CHAP CHART CHASER CHEEK CHEF CHEST CHICK CHILD CHIMNEY CHIN CHIP CHOIR CHORD CHORE CHURCH CITY
CLAM CLAMP CLAN CLASS CLAW CLIFF CLIP CLOAK CLOCK CLOD CLOT CLOUD CLOWN CLUB CLUE COACH COAST COB
CODE COIL COIN COLT COMET CON CONE COOT COP CORD CORE CORK CORNER COT COTTAGE COUCH COUNTRY COUNTY
COURT COUSIN COVE COW CRAB CRADLE CRANE CRATE CRATER CREEK CREST CREW CRIB CRIME CROOK CROP CROW
CROWD CRUMB CRUST CRYSTAL CUB CUBE CUE CUP CUR CURTAIN CURVE DAD DAM DAME DANCER DATE DAUGHTER DAY
DEAL DEAN DECK DEED DEN DESERT DESK DESSERT DEVIL DIAL DIAMOND DINER DISH DITCH DIVER DOCK DOCTOR
DOE DOG DOLL DOME DON DOOR DOSE DOT DOVE DRAGON DRAKE DRAM DRAWER DREAMER DRIFTER DRIVER DUCK DUKE
DUNE EWE FABLE FACT FAD FAIRY FAMILY FANG FARMER FATHER FAWN FEAT FEATHER FEE FELLOW FEN FENCE FERN
FERRY FEST FIDDLE FIELD FIEND FIG FIGHTER FILE FIN FINCH FINDER FINGER FIR FIST FJORD FLAG FLAKE
FLAME FLAW FLEA FLIGHT FLOCK FLOE FLOOR FLUTE FOAL FOE FOOL FOOT FOREST FORK FORT FOUNTAIN FOWL FOX
FRAME FRIEND FRIGHT FROG GAME GANDER GAP GARDEN GARDENER GATE GEM GENT GHOST GIFT GIRL GLACIER GLADE
GLEN GLIDER GLOBE GLOVE GOAL GOAT GOD GOOSE GOWN GRAPE GRID GROOM GROVE GROWER GUEST GULL GUN GUST
GUT HALL HARBOR HARE HARP HART HAT HAWK HEAD HEART HEARTH HEATER HEATH HEDGE HEEL HEN HERB HERON
HILL HINT HIP HIVE HOE HOG HOLE HOOD HOOK HORN HORSE HOSE HOSTEL HOTEL HOUND HOUSE HUB HUE HUNTER
HUSBAND HUT HYMN JAR JAW JAY JESTER JET JEWEL JOB JOURNEY JUDGE JUG KETTLE KEY KID KING KIT KITCHEN
KITE KITTEN KNEE KNIFE KNIGHT KNOT LAB LAD LADDER LADLE LADY LAIR LAKE LAMB LAMP LANCE LANE LANTERN
LARK LATCH LAW LAWN LAYER LEADER LEAF LEDGE LEG LEMON LESSON LETTER LEVER LIAR LID LILY LIMB LIME
LINER LINK LION LIP LISTENER LOAF LOAN LOBBY LODGE LODGER LOFT LOG LOON LOOP LORD LOT LOVER LUTE MA
MAID MAIDEN MAN MANE MANOR MAP MAPLE MARE MARKET MARSH MAST MASTER MAT MATE MEADOW MEAL MELON MILE
MILL MILLER MINE MINER MINISTER MINSTER MINUTE MIRROR MITTEN MOAT MOLE MOMENT MONK MONKEY MONSTER
MONTH MOOD MOON MOOR MOTE MOTEL MOTH MOTHER MOUND MOUNTAIN MOUSE MOUTH MUG MULE NAIL NECK NEEDLE
NEIGHBOR NIECE NOSE NOVEL NUN NURSE NUT PA PACT PAD PAGE PAIL PAINTER PAIR PAL PALACE PALM PANE
PANEL PARENT PARROT PARTY PATCH PATE PATH PATRON PAW PAWN PEA PEACH PEAK PEAR PEARL PEASANT PEBBLE
PEG PEN PENGUIN PERSON PEST PETAL PHEASANT PIANO PIC PICTURE PIE PIECE PIER PIG PIKE PILE PILL
PILLAR PILLOW PILOT PINT PIPE PIPER PIRATE PIT PITCHER PLANET PLANK PLANTER PLATTER PLAYER PLEA
PLOVER PLUM PLUME POD POEM POET POLE POND PONY POOL PORCH PORT PORTER POST POSTER POTTER PRANK PRAWN
PRAYER PREACHER PRESENT PRIEST PRIG PRINCE PRINCESS PRINTER PUDDLE PUFFIN PUN PUP PUPIL PUPPET QUEEN
QUEST QUESTION QUILT RABBIT RACER RACK RAFT RAG RAIL RAMP RANCH RANGER RANK RAT RAVEN RAY READER
REALM REAM REASON REED REEF RIB RIDDLE RIDER RIDGE RIFT RINK RITE ROAD ROBE ROBIN ROCKET ROD ROOF
ROOK ROOM ROOSTER ROOT ROUTE ROVER ROWER RUG RULER RUNE RUNNER SADDLE SAILOR SAINT SALE SAUNA SCALE
SCAR SCARF SCENT SCHOOL SCOUT SCRAP SCREEN SEAM SEASON SEED SEER SENTENCE SERVANT SHADOW SHARD SHARK
SHEET SHELF SHELL SHEPHERD SHIELD SHIN SHIP SHIRT SHOE SHOP SHORE SHOULDER SHOVEL SHOWER SHRUB SIDE
SIGHT SINGER SINNER SIR SIREN SISTER SITE SKATER SKIER SKIRT SKY SLAB SLED SLEDGE SLEEPER SLEEVE
SLEIGH SLIPPER SLIVER SLOT SNACK SNAIL SNAKE SNOWFLAKE SNOWMAN SOCK SOFA SOLDIER SON SOUL SPA SPADE
SPAN SPARROW SPIDER SPIKE SPINE SPIRE SPIRIT SPOON SPOUT SPRIG SPRITE SPRUCE SQUIRREL STAG STAGE
STAIR STAKE STALL STARLING STATION STATUE STEAK STEAMER STEED STEM STITCH STOAT STOOL STORK STORM
STORY STOVE STRANGLER STREAMER STREET STRIPE STUDENT SUITOR SUM SUN SWAMP SWAN SWEATER SWORD TAB
TABLE TACK TAG TAIL TAILOR TALE TANK TARE TASK TEACHER TEE TENANT TENT TERN THIEF THING THORN THREAD
THREAT THRONE THRUSH THUMB TICKET TIDE TIER TIGER TILE TOAD TOE TOMB TON TONE TONGUE TOOL TOOTH TOP
TORCH TOURIST TOWEL TOWN TOY TRAINER TRAM TRAMP TRAVELER TRAY TREE TRIAL TRIBE TROLL TRUCK TRUMPET
TRUNK TUB TUBE TULIP TWIG TWIN VALE VALLEY VAN VASE VAT VEIL VERSE VEST VET VILLAGE VINE VIOLET
VIOLIN VISITOR VOICE VOLE VOW VOWEL WAGE WAGON WAITER WALKER WALL WALRUS WAND WANDERER WAR WARD
WARDEN WASP WATCHER WAY WEAVER WEB WEEK WHALE WHEEL WHISKER WIFE WIG WILLOW WINDOW WINNER WITCH
WIZARD WOLF WOMAN WORD WORKER WORLD WORM WREATH WRECK WREN WRIST WRITER YARD YEAR
# AN: noun(singular)
ACE ACORN ACRE ACTOR AD AIDE ALLEY ALLY ANCHOR ANGEL ANGLE ANIMAL ANKLE ANT ANTLER APPLE APRON ARC
ARCH ARCHER AREA ARK ARMY ARROW ARTIST AUNT AURORA AXE EAGLE EAR EARL EASEL EEL EGG ELBOW ELF ELM
EMBER ENGINE ERA EVE EVENT HEIR HOUR ICICLE IDEA IGLOO IMP INCH INN ISLAND ISLE OAK OAR OAT OATH
OCEAN ODE OMEN ONION ORANGE ORCHARD ORGAN OTTER OVEN OWL OWNER OX UNCLE URN
# A: noun(singular) + verb(base, nothing)
BEAM BLAZE BLOOM BLOSSOM BOAST BOW CAMP CHAT CHIME CREAK CRY DART DIVE DREAM DRIFT DRIP DRONE FALL
FEAST FLOW FLOWER FROWN GLEAM GLOW GRIN GROWL HOP HOWL JOKE LAUGH LEAK LEAP LIE LOOM MOAN MUSE NAP
NEST NOD PEAL PINE POSE RANT ROAR ROOST SCREAM SHIVER SHOUT SIGH SIN SKATE SKI SLIP SLOPE SMILE
SNEER SNORE SOB SPAR SPRINT SPROUT STAND STAR STARE STEP STREAM SWARM TEAM TICK TOWER TRIP TWITCH
WINK WISH
# AN: noun(singular) + verb(base, nothing)
ACHE ITCH
# A: noun(singular) + verb(base, nothing) + verb(base, object)
BANG BAT BEND BITE BLOW BREAK CALL CHANT CHEAT CHEER CLAP CLIMB COOK COUNT CRACK CURL CURSE DANCE
DIP DRAIN DRESS DRINK DRIVE DROP DRUM FARM FIGHT FLAP FLOAT FLOOD FLY FOLD FORM HUNT KISS LAP MATCH
MOUNT NOTE PACK PARK PART PLAN PLOW POINT POUND PRINT RACE RANGE REEL RHYME RIDE RING ROAST ROLL ROW
RULE RUN SAIL SCORE SHARE SHOOT SHOW SIGN SINK SIP SLIDE SPARK SPELL SPIN SPY STAMP START STICK
STING STOP STRAIN SWALLOW SWIG SWING SWITCH TEAR THAW TIP TOUR TRAIL TRAIN TUNE VISIT WAG WAKE WALK
WATCH WAVE WHISPER WIN
# AN: noun(singular) + verb(base, nothing) + verb(base, object)
ACT AIM ANSWER END ORDER
# A: noun(singular) + verb(base, nothing) + verb(base, object) + verb(base, quality)
TURN
# A: noun(singular) + verb(base, nothing) + verb(base, object) + verb(past, nothing) + verb(past, object)
BET
# A: noun(singular) + verb(base, object)
BAG BAN BAR BEAR BLOCK BOARD BOTHER BRAID BRAND BRUSH BUG CANE CAP CART CHAIN CHARM CHASE CHILL COAT
COMB COVER CRAFT CROWN CURE DENT FACE FAN FLING FORGE GRATE GUARD GUIDE HAND HEAP HERD HOST HUG
LEASE LIFT LINE LIST LOCK MARK MASK MIND MOP NAME NET PAN PET PIN PLACE PLANE PLANT PLATE PLOT POT
PRICE PRIZE RAID RAKE RAM RATE RIG RIM RUIN SACK SEAL SEAT SHAPE SLICE SLING SNARE SORT SOW SPEAR
SPOT STACK STAIN STATE STORE STRAND STRAP STRIP STROKE SUIT TAP TAPE TEST TIE TRACE TRACK TRAP TREAT
TRICK WEED WHIP WING
# AN: noun(singular) + verb(base, object)
AID APE ARM EDGE EYE
# A: noun(singular) + verb(base, object) + verb(past, object)
BEAT BORE CUT SET SHED
# A: noun(singular) + verb(base, quality)
SOUND
# A: noun(singular) + verb(past, nothing)
ROSE
# A: noun(singular) + verb(past, nothing) + verb(past, object)
BIT SAW SHOT WOUND
# A: object_pronoun
HERS HIM ME THEE THEIRS THEM YOURS
# AN: object_pronoun
OURS US
# A: object_pronoun + subject_pronoun(plural)
NONE YOU
# A: object_pronoun + subject_pronoun(third)
NOBODY NOTHING SOMEONE SOMETHING WHAT
# AN: object_pronoun + subject_pronoun(third)
EVERYONE IT
# AN: place_adverb + preposition
OVER
# A: preposition
BEHIND BENEATH BESIDE BEYOND BY FOR FROM THROUGH TO TOWARD WITH WITHIN WITHOUT
# AN: preposition
ABOUT ABOVE ACROSS AGAINST ALONG AMID AMONG AT ERE IN INTO OF ON ONTO UNDER UPON
# A: preposition + subordinator
BEFORE TILL
# AN: preposition + subordinator
AFTER UNTIL
# A: preposition + verb(base, object)
LIKE
# AN: subject_pronoun(first)
I
# A: subject_pronoun(plural)
THEY WE
# A: subject_pronoun(third)
HE SHE
# A: subordinator
BECAUSE SINCE SO THOUGH WHEN WHERE WHILE
# AN: subordinator
AS IF UNLESS
# AN: verb(am, predicate)
AM
# AN: verb(are, predicate)
ARE
# A: verb(base, nothing)
BASK BELONG BLEAT BLEED BLINK BLUSH BRAG BRAY CAW CHATTER CHIRP CLING COME COO COPE COUGH COWER
CRACKLE CRAWL CREEP DIE DINE DOZE DROOP FADE FARE FLICKER FLUTTER FUME GASP GAZE GLARE GLIDE GLIMMER
GLINT GLISTEN GLITTER GLOAT GLOWER GO GROAN GRUMBLE HAPPEN HIKE HOBBLE HOOT HOVER KNEEL LAG LIMP
LINGER LISTEN LURK MARCH MATTER MOO MOPE PANT PATTER PAUSE PEEK PEEP PEER PLEAD POUNCE POUT PRANCE
PRATE PRAY PROWL PURR QUAKE RAMBLE RAVE REIGN RELY RISE ROAM ROT ROVE RUMBLE SAG SCOWL SEEP SHIMMER
SHINE SIT SLAM SLUMBER SLUMP SNEAK SNEEZE SOAR SPARKLE STOOP STRIDE STROLL STUMBLE SULK SWAY SWIM
SWOOP TEEM THINK THRIVE TINGLE TOIL TRAVEL TREAD TREMBLE TRICKLE TUMBLE TWINKLE VANISH WADE WAIL
WAIT WALLOW WANDER WANE WAVER WEEP WHINE WILT WINCE YAWN YEARN YELL
# AN: verb(base, nothing)
AGREE AMBLE APPEAR ARRIVE EBB ERR
# A: verb(base, nothing) + verb(base, object)
BAKE BATHE BEG BEGIN BLEND BOIL BREATHE BREW BUILD BURN CARVE CHEW CHOOSE CRASH CRUMBLE DIG DRAW
DROWN FAIL FILL FINISH FLASH FLEE FOLLOW FORGET FREEZE FRY GAIN GATHER GRAZE GRIND GUESS HANG HATCH
HEAL HEAR HIDE HUM HURRY JOIN JUMP KICK KNIT KNOCK KNOW LEARN LEAVE LOSE MARRY MEET MELT MISS MIX
MOURN MOVE MOW PASS PAY PEEL PICK PINCH PITCH POKE POP POUR PREACH PRESS PRY PULL PUSH RAP REACH
REMEMBER RETURN RIP RUSH SCATTER SCRATCH SEARCH SEE SELL SERVE SETTLE SEW SHAKE SHATTER SHAVE SHIFT
SHRINK SING SKIP SLAY SMASH SMELL SNAP SOAK SPEAK SPILL SPIT SPLASH SPLAY SPOIL STALK STARVE STEAL
STEER STIR STRETCH STRIKE STUDY SWEAR SWEEP SWELL TEACH TILT TIRE TOSS TOUCH TRY TUG TWIST WARN WASH
WASTE WEAVE WHISTLE WORRY WRITE YIELD
# AN: verb(base, nothing) + verb(base, object)
ASK EAT ENTER ESCAPE OBEY
# A: verb(base, nothing) + verb(base, object) + verb(base, quality)
GROW
# A: verb(base, nothing) + verb(base, object) + verb(past, nothing) + verb(past, object)
HURT READ SHUT SPLIT SPREAD WED
# A: verb(base, nothing) + verb(base, quality)
LOOK REMAIN STAY
# A: verb(base, object)
BANDY BIND BLESS BORROW BRING BURY BUY CARRY CATCH CLAIM CLASP CRAVE CRUSH DARE DO DRAG FEED FEND
FETCH FIND FIX FLATTER FLAY FUND GIVE GRAB GRANT GREET GRIP HAUNT HAVE HEED HIRE HOARD HOLD KEEP
LACK LASH LEND LICK LOAD MAKE MEND NEED PARE PAT PLEASE PLUCK PLY RAISE REAP ROB RUB SATE SAVE SAY
SCALD SCARE SCOLD SCRAPE SEEK SEND SHOVE SLAP SOLVE SPAY SPEND SPLICE STARTLE STASH STOCK STRANGLE
SUE TAKE TEASE TELL TEND THANK THROW TOW WANT WEAR WHET WRAP WRING
# AN: verb(base, object)
ADD ADMIRE ADORE ALLOW EARN OWE OWN
# A: verb(base, object) + verb(base, quality)
GET
# A: verb(base, object) + verb(past, nothing)
LAY
# A: verb(base, object) + verb(past, object)
CAST HIT PUT RID
# A: verb(base, quality)
BECOME FEEL SEEM
# A: verb(be, predicate)
BE
# A: verb(past, nothing)
BARKED BASKED BEAMED BELONGED BLAZED BLEATED BLED BLINKED BLOOMED BLOSSOMED BLUSHED BOASTED BOWED
BRAGGED BRAYED CAME CAMPED CARED CAWED CHATTED CHATTERED CHIMED CHIRPED CLUNG COOED COPED COUGHED
COWERED CRACKLED CRAWLED CREAKED CREPT CRIED DARTED DAWNED DIED DINED DIVED DOZED DREAMED DRIFTED
DRIPPED DRONED DROOPED FADED FARED FASTED FEASTED FELL FLICKERED FLOWED FLOWERED FLUTTERED FROWNED
FUMED GASPED GAZED GLARED GLEAMED GLIDED GLIMMERED GLINTED GLISTENED GLITTERED GLOATED GLOWED
GLOWERED GRINNED GROANED GROWLED GRUMBLED HAILED HAPPENED HIKED HOBBLED HOOTED HOPED HOPPED HOVERED
HOWLED JOKED KNELT LAGGED LASTED LAUGHED LEAKED LEANED LEAPED LIED LIMPED LINGERED LISTENED LIVED
LOOMED LURKED MARCHED MATTERED MOANED MOOED MOPED MUSED NAPPED NESTED NODDED PANTED PATTERED PAUSED
PEALED PEEKED PEEPED PEERED PINED PLEADED POSED POUNCED POUTED PRANCED PRATED PRAYED PROWLED PURRED
QUAKED RAGED RAINED RAMBLED RANTED RAVED REIGNED RELIED ROAMED ROARED ROOSTED ROTTED ROVED RUMBLED
RUSTED SAGGED SAT SCOWLED SCREAMED SEEPED SHIMMERED SHIVERED SHONE SHOUTED SIGHED SINNED SKATED
SKIED SLAMMED SLEPT SLIPPED SLOPED SLUMBERED SLUMPED SMILED SNEAKED SNEERED SNEEZED SNORED SNOWED
SOARED SOBBED SPARKLED SPARRED SPRANG SPRINTED SPROUTED STARED STARRED STEPPED STOOD STOOPED STRAYED
STREAMED STRODE STROLLED STUMBLED SULKED SWAM SWARMED SWAYED SWEATED SWOOPED TALKED TEAMED TEEMED
THRIVED THUNDERED TICKED TINGLED TOILED TOWERED TRAVELED TREMBLED TRICKLED TRIPPED TROD TUMBLED
TWINKLED TWITCHED VANISHED WADED WAILED WAITED WALLOWED WANDERED WANED WAVERED WENT WEPT WHINED
WILTED WINCED WINKED WISHED WONDERED WORKED YAWNED YEARNED YELLED
# AN: verb(past, nothing)
ACHED AGREED AMBLED APPEARED ARRIVED EBBED ERRED ITCHED
# A: verb(past, nothing) + verb(past, object)
BEGAN BENT BLEW BROKE BUILT CHOSE DRANK DREW DROVE DUG FLED FLEW FORGOT FOUGHT FROZE HEARD HID HUNG
KNEW LED MET PAID RAN RANG RODE SANG SANK SHOOK SHRANK SLEW SLID SOLD SPAT SPOKE SPUN STOLE STRUCK
STUCK STUNG SWEPT SWORE SWUNG TAUGHT TORE WOKE WON WOVE WROTE
# AN: verb(past, nothing) + verb(past, object)
ATE
# A: verb(past, nothing) + verb(past, object) + verb(past, quality)
GREW
# A: verb(past, nothing) + verb(past, quality)
LOOKED REMAINED STAYED
# A: verb(past, object)
BOUGHT BOUND BROUGHT CAUGHT FED FLUNG FOUND GAVE HAD HELD KEPT LAID LENT LIT MADE SAID SENT SLUNG
SOUGHT SPENT STRUNG THREW TOLD TOOK WORE WRUNG
# A: verb(past, object) + verb(past, quality)
GOT
# A: verb(past, quality)
BECAME FELT SEEMED SOUNDED
# A: verb(third, nothing)
BASKS BELONGS BLEATS BLEEDS BLINKS BLUSHES BRAGS BRAYS CAWS CHATTERS CHIRPS CLINGS COMES COOS COPES
COUGHS COWERS CRACKLES CRAWLS CREEPS DIES DINES DOZES DROOPS FADES FARES FASTS FLICKERS FLUTTERS
FUMES GASPS GAZES GLARES GLIDES GLIMMERS GLINTS GLISTENS GLITTERS GLOATS GLOWERS GOES GROANS
GRUMBLES HAILS HAPPENS HIKES HOBBLES HOOTS HOVERS KNEELS LAGS LASTS LEANS LIMPS LINGERS LISTENS
LURKS MARCHES MATTERS MOOS MOPES PANTS PATTERS PAUSES PEEKS PEEPS PEERS PLEADS POUNCES POUTS PRANCES
PRATES PRAYS PROWLS PURRS QUAKES RAGES RAMBLES RAVES REIGNS RELIES RISES ROAMS ROTS ROVES RUMBLES
RUSTS SAGS SCOWLS SEEPS SHIMMERS SHINES SITS SLAMS SLEEPS SLUMBERS SLUMPS SNEAKS SNEEZES SOARS
SPARKLES STOOPS STRAYS STRIDES STROLLS STUMBLES SULKS SWAYS SWEATS SWIMS SWOOPS TEEMS THINKS THRIVES
THUNDERS TINGLES TOILS TRAVELS TREADS TREMBLES TRICKLES TUMBLES TWINKLES VANISHES WADES WAILS WAITS
WALLOWS WANDERS WANES WAVERS WEEPS WHINES WILTS WINCES YAWNS YEARNS YELLS
# AN: verb(third, nothing)
AGREES AMBLES APPEARS ARRIVES EBBS ERRS
# A: verb(third, nothing) + verb(third, object)
BAKES BATHES BEGINS BEGS BLENDS BOILS BREATHES BREWS BUILDS BURNS CARVES CHEWS CHOOSES CLEANS CLEARS
CLOSES COOLS CRASHES CRUMBLES DIGS DRAWS DRIES DROWNS FAILS FILLS FINISHES FISHES FITS FLASHES FLEES
FOLLOWS FORGETS FREEZES FRIES GAINS GATHERS GRAZES GRINDS GUESSES HANGS HATCHES HEALS HEARS HEATS
HELPS HIDES HUMS HURRIES HURTS JOINS JUMPS KICKS KNITS KNOCKS KNOWS LEADS LEARNS LOSES MARRIES MEETS
MELTS MISSES MIXES MOURNS MOVES MOWS PASSES PAYS PEELS PICKS PINCHES PITCHES POKES POPS POURS
PREACHES PRESSES PRIES PULLS PUSHES RAPS REACHES READS REMEMBERS RETURNS RIPS RUSHES SCATTERS
SCRATCHES SEARCHES SEES SELLS SERVES SETTLES SEWS SHAKES SHATTERS SHAVES SHIFTS SHRINKS SHUTS SINGS
SKIPS SLAYS SLOWS SMASHES SMELLS SMOKES SNAPS SOAKS SPEAKS SPILLS SPITS SPLASHES SPLAYS SPLITS
SPOILS SPRAYS SPREADS STALKS STARVES STEALS STEAMS STEERS STIRS STRETCHES STRIKES STUDIES SWEARS
SWEEPS SWELLS TEACHES TILTS TIRES TOSSES TOUCHES TRIES TUGS TWISTS WARMS WARNS WASHES WASTES WEAVES
WEDS WHISTLES WORRIES WRITES YIELDS
# AN: verb(third, nothing) + verb(third, object)
ASKS EATS ENTERS ESCAPES OBEYS OPENS
# A: verb(third, nothing) + verb(third, object) + verb(third, quality)
GROWS
# A: verb(third, nothing) + verb(third, quality)
LOOKS REMAINS STAYS
# A: verb(third, object)
BANDIES BESTS BINDS BLAMES BLESSES BORROWS BRAVES BRINGS BURIES BUYS CARRIES CASTS CATCHES CLAIMS
CLASPS CRAVES CRUSHES DARES DRAGS DREADS DUSTS FEEDS FENDS FETCHES FINDS FIXES FLATTERS FLAYS FREES
FUNDS GIVES GRABS GRANTS GREETS GRIPS HARMS HAS HATES HATH HAUNTS HEEDS HIRES HITS HOARDS HOLDS
KEEPS LACES LACKS LASHES LAYS LENDS LICKS LIKES LOADS LOWERS MAKES MENDS NEEDS PARES PATS PITIES
PLEASES PLIES PLUCKS PRAISES PUTS RAISES REAPS RENTS RIDS ROBS RUBS SAPS SATES SAVES SAYS SCALDS
SCARES SCOLDS SCRAPES SEEKS SENDS SHOVES SLAPS SOLVES SPARES SPAYS SPENDS SPLICES STARTLES STASHES
STOCKS STRANGLES SUES TAKES TAMES TANS TARS TEASES TELLS TENDS THANKS THROWS TOASTS TOWS TRIMS
TRUSTS USES WANTS WEARS WHETS WRAPS WRINGS
# AN: verb(third, object)
ADDS ADMIRES ADORES ALLOWS ANGERS EARNS EASES OWES OWNS
# A: verb(third, object) + verb(third, quality)
GETS
# AN: verb(third, predicate)
IS
# A: verb(third, quality)
BECOMES FEELS SEEMS
# A: verb(was, predicate)
WAS
# A: verb(were, predicate)
WERE
