--RR--L CLEAR THE TABLES AND BRING THE CARDS
R-L-R-- YOU CAN HEAR THE PIPERS FROM THE SHORES
--RR-LR SHE RANTED WHILE THE PRINCES CLEANED THE STABLES
-L-LLRL THE SPROUTS ARE STEAMED AND THE BRANDY IS WARM
-RL-LR- THOSE STRANGERS PAINTED THEIR SPEARS FOR THE FEAST
R-L--RL THEY STRAINED THE BROTH AND SLICED THE ORANGES
R-L-RRL BRING FOUR CHAIRS AND A PLAIN TABLE TO THE STREAM
-LRR--L THEY CHEATED AT DARTS AND WON HER PEARLS
L-RLL-L YOUR BROTHER SNORES LIKE A BEAR NEAR THE HEARTH
--L-L-R A FLOCK OF CRANES CROSSED THE PLAINS
-RRL--L HER PEARLS SCATTERED OVER THE PAINTED PLANKS
-R-LLR- WE SHALL PLANT SPROUTS WHEN THE PLAINS THAW
---LRRR THE CLOUDS PARTED AND THE PLANETS SHONE
-LRL--L THE SPRITES STIRRED THEIR BRANDY WITH TWIGS
RLR--RL SHE BEATS HER BROTHERS AT DARTS
LR--L-L THEY CARVED CRANES FROM BLOCKS OF ICE FOR THE FEAST
--RRLLR WE WATCHED THE SPARKS FROM THE STAIRS
LL---R- THE MAIDS SPREAD CLEAN SHEETS ON THE BEDS
--RL-RR A SPARK FROM THE HEARTH BURNED HER BRAID
L-R-L-R CLEAR THE TABLES AND BRING THE ORANGES
LL--RL- THE KNIGHTS TRAINED THEIR HORSES ON THE PLAIN
R-RL-L- THE LAMBS SPRANG OVER THE SPARKLING STREAM
-L-R-R- THE PILOTS TRADED THEIR SPICES FOR BREAD
LRL--RL SPARKS STREAMED FROM THE CRATERS TOWARD THE STARS
R-LR-R- THE GHOST OF THE PRINCE HAUNTS THESE STAIRS
--R-LL- THE SLEDGES SLOWED NEAR THE STONE BRIDGES
LRR-RL- MANY HANDS BRAIDED YOUR STRONG ROPES FOR THE PRINCE
RRLRR-- THE FOXES STOLE FOUR ORANGES FROM THE CRATES
--L-R-R SWANS AND PLOVERS NEST NEAR THESE SPRINGS
RL--L-- FOUR FRIENDS STARTED A SMALL STORE NEAR THE COAST
L---LR- THE WAITERS CLEARED THE TABLES AND PLANNED THE GAMES
LR-R--- THE HARES SPRINTED ACROSS THE PLAINS
-L-R-LR THOSE BEASTS NEVER LEAVE THEIR CAVES BEFORE SPRING
L-R-R-- SHE TRACED THE PLANETS ON HER CHARTS
L-LR--L THE RANGERS FOUND GOLD IN THE SPRINGS
-R-LLRL THE FEAST ENDED WHEN THE BRANDY RAN OUT
-L---LR THEIR SHIPS BROUGHT SPICES FROM THE ISLANDS
RLR-L-- SHE SPRAYS HER PLANTS WHEN THE PETALS DROOP
R-L-L-- THEY STARED WHILE THE PLANETS ROSE OVER THE PINES
-RLR-L- THE RANGERS TRACKED THE STAGS TO THE STREAM
--LRLL- THE PILOTS STARED WHEN THE SPIRES APPEARED
---RL-L THE STREAM IS COLD BUT THE STONES ARE WARM
L-LLL-R THE SPIRES SPARKLED WHEN THE CLOUDS PARTED
-LRR-LL THE GUARDS SNORED AND THE SPIES FEASTED ON PRAWNS
LR-LL-- FOUR STARTLED CRANES GLIDED PAST THE PIERS
--LR-LL THEY STEAMED THE PRAWNS AND HEATED THE BRANDY
R--RLR- THE BARON GRANTED THESE LANDS TO HIS ARCHERS
L--R-RL SHE POINTED HER SPEAR AT THE CLOUDS
---R-LL THE WASPS SWARMED AROUND THE SPICED ORANGES
-LRR-L- THE BROTHERS CLEARED THE STONES FROM THEIR LANDS
RR-R-RL THE PRINCESS HATES SPICED PRAWNS AND SPROUTS
RLL-R-R PLEASE YOUR GUESTS AND FEED THEIR HORSES WELL
-L-RL-L BRING YOUR SLEDGES TO THE PALACE AT DAWN
LL-R-L- A STRING OF LAMPS LIGHTS THE STAIRS
-LRL--- THOSE SPIRES ARE THE PRIDE OF THE PRINCESS
-RL-RRL THE COLD RAIN STAINED THEIR PAINTED CHAIRS
RLRL--L THEY CROWNED THE PRINCESS IN THE SPRING
--LR-RR THESE PEARLS ARE NOT FOR YOUR BROTHERS
R---LL- OH BRING THE CANOES HOME BEFORE THE COLD RAINS
LLRRR-- THE SPARKS ARE STREAMING FROM THE HEARTHS
RLRR--R OH THE STARS ARE BRIGHT OVER THE PLAINS
RL--L-R THEY SPEARED THE PRAWNS WITH THEIR FORKS
---LR-R YOUR PLANTS NEED COLD WATER IN SPRING
R-RL-LR THE SEALS SLEEP ON THE SPARKLING SHORES
-RL---L THE PRINCE LOST HIS CROWN IN THE STREAM
L-RR-RR THE COLD WINDS STRIP THE PETALS FROM THE ROSES
-LLL-LR ALAS THE TIGERS SCARED THE PRINCES
RR-LR-L THE BROTHERS CARTED THEIR ORANGES TO THE PALACE
L-R--LL STRING THE BEADS AND BRAID YOUR HAIR
RRL-LL- THOSE SPARKS STARTLED THE TIGERS
RRL--R- THE HARES ARE SPARRING IN THE SPRING CLOVER
R-RR-L- YOUR STORIES STARTLED THE GUESTS
LR-LR-- THE TIGERS SPRINTED OVER THE FLAT PLAINS
-L--RRR THE PRINCES SHARED A CRATE OF SPICED PEARS
RLR-R-R THESE JOKES ARE OLD BUT THEY PLEASED THE GUESTS
LR--R-- THE MONKS PLANTED PEARS ALONG THE STREAM
R-LRL-L OH THE SPIRES ARE SPARKLING OVER THE SHORES
L-L-R-- THEY PAINTED GOLD STRIPES ON THE CHAIRS
-RRLLR- THE ICE SPLIT AND THE PRINCES SPRINTED HOME
-LLLR-R THE WINDS SCATTERED THE PETALS OVER THE POND
--LLRL- YOUR TIGERS STARED AT THE PLANETS FOR HOURS
LL-R--- OUR GOATS NEVER STRAY FROM THE PLAINS IN SPRING
--R--RL THEY SPICED THEIR BRANDY WITH ORANGES
LR--LR- THE COOKS GRATED CHEESE OVER THE BEANS
-LL-RRL THE PEASANTS BROUGHT THEIR GRAIN TO THE PRINCE
-LL-R-L THE GEESE GRAZED NEAR THE SPARKLING SPRINGS
--LR--L THE PRINCES FEARED THE STORIES OF THEIR COOK
-R-R-LL THE SPIRES OF HER PALACE GLEAM IN THE COLD RAIN
R--LLR- FOUR TROLLS ARE GROWLING UNDER THESE PLANKS
--RL-LL THE OWLS STARE FROM THE SPIRES OF THE PALACE
LR--RRL THE MINERS FOUND GOLD BENEATH THE SPRING
R-RL-R- A SLEEPING BEAST GUARDS THE STONE PALACE
LRR-R-- OUR FRIENDS SKATED THERE UNTIL THE STARS ROSE
RL-LR-- SCRAPE THE PAINT FROM THE PANES IN SPRING
-LL-R-- SOMETHING SPARKLED BENEATH THE COLD PLANKS
R-L--RR THE SHIPS ARE WAITING FOR THE SPRING TIDES
RLRL-L- HE NEVER LEARNED THE NAMES OF THE PLANETS
R-RLR-- THE HERONS STAND IN THE SPARKLING SPRINGS
-RRL--- SHE READ MANY STORIES TO THE PARROTS
-R--LRL THE PRINCESS TRAINS CRANES BEHIND HER STABLES
-L-RLRL BRING FOUR CHAIRS AND A SMALL TABLE
LRL--R- THE RANGERS FEASTED WHILE THE PRINCESS PAINTED
RR--RL- THE BRIDES TOSSED THE PETALS TO THE CROWDS
---RRLL THE POETS DRANK BRANDY AND TRADED STORIES
L-RLRR- THEY GRATED FOUR ORANGES OVER THE TARTS
R-RRL-R THEIR COATS STEAMED NEAR THE WARM HEARTH
LLL-R-- THEY SPREAD THEIR CHARTS OVER THE FLAT TABLES
----RRL THE PLANES SOARED OVER THE PLAINS OF WHEAT
-RLLL-L THE BEAVERS SLOWED THE STREAM WITH STONES
R--RLL- THE MONKS CHANT THEIR PRAYERS NEAR THE HEARTH
R---RL- SHE DREW THE PLANETS ON A SLATE
R-L--LL THE SNOW SPARKLED UNDER THE COLD STARS
R-LL-R- THEY COULD NOT HEAR THE PIPERS FROM THE STREAM
--RLRLR THE CAMELS CARRIED SPICES ACROSS THE SANDS
-RRLL-L THE BRAVE MICE STARTED A BAND IN THE STABLES
L-LL-RL PLANT YOUR PEARS AFTER THE COLD RAINS
-LR-R-L THEY WATCHED THE PIPERS FROM THE SPIRES
LR---RL THE SPIDERS STRING THEIR WEBS ACROSS THE STABLES
L-LR--R THEIR STORIES GROW STRANGER WITH THE YEARS
-LL--RL THE GOLD CLOCKS CHIME WHEN FOUR PLANETS MEET
--RRLL- SHE WEARS PETALS IN HER BRAIDS AT FEASTS
--L-R-L THEY PRAISED THE PRAWNS AND LICKED THEIR SPOONS
LR----L HE SWEEPS THE HEARTHS AND SHE PAINTS THE PANELS
--R--LL THE SWALLOWS DARTED OVER THE STREAMS IN SPRING
LLR-R-- THE STORKS BUILT THEIR NESTS ON THE SPIRES
-LLR--L SHE NEVER WEARS HER PEARLS NEAR THE STABLES
L-R-LRL HANG YOUR COATS NEAR THE WARM HEARTHS TONIGHT
R---RRL THE MOTHS SWARM AROUND THE SPARKLING LAMPS
--L-RLL SHE BREWED A STRONG TEA FROM THESE PLANTS
R--L-LL THE TWINS PAINTED THEIR FACES FOR THE FEAST
R-R-L-R THE PRINCESS LOST HER COMB IN THE SPARKLING STREAM
RLR-R-L YOUR STORIES SEEM STRANGER NEAR THE COLD HEARTH
-R-LRR- YOUR BROTHERS ARE SKATING ON THE STREAM
-RL-LLR MANY PLANETS HAVE STRIPES AND CRATERS
RRRL-L- WE TRACED THE STREAM TO ITS SPRING
RRR-L-L THE SPIES TRAPPED THE COACH NEAR THE BRIDGES
L--RRL- THE RACERS STARTED AND THE CROWDS ROARED
RR-R-L- FOUR STARVING TRAMPS RAIDED THE STORES AGAIN
--RRRRL THE OTTERS SLIDE NEAR THE SPARKLING STREAMS
-LLLLR- I SHALL BRING THE PRAWNS IF YOU BRING THE ORANGES
RLLLL-- THE SKATERS TRACED CURVES ON THE SPARKLING ICE
RL--RR- THE BATS STREAMED FROM THE CRATERS AT NIGHT
R--LR-R THE PIPERS TRIPPED OVER THEIR BRAIDED BEARDS
-RRRL-R A BROWN BEAR DARTED PAST OUR STABLES
-RRLRL- SHE FOUND FOUR PEARLS IN HER PAIL OF PRAWNS
R-R-LL- THE STREETS ARE SPARKLING WITH SPRING FLOWERS
L-R--L- THE CHAIRS AND TABLES FLOATED DOWN THE STREAM
L-RR-LL THE OLD BARDS CHANTED THEIR STORIES
--R-RL- THE HUNTERS SPARED THE WEARY STAG NEAR THE STREAM
-LL-R-R OUR TRAIN CRAWLED ACROSS THE COLD PLAINS
R-LRLR- HER PLANTS SPREAD THROUGH THE BOARDS OF THE STABLES
-LRR--R THE RIVERS SWELL WHEN THE SPRING SNOWS MELT
L--RL-- HOLD THESE PLANKS WHILE SHE PAINTS THE STAIRS
LLR--R- THEIR FLEETS BROUGHT ORANGES FROM MANY LANDS
RL----L THE TRAMP WARMED HIS HANDS OVER THE COALS
RRL-RR- THE TRAINS BRING SKIERS TO OUR PEAKS IN SPRING
R--LL-L THE PRINCESS BLESSED THE FLEETS AND THEIR CREWS
-R-L-RL THE BATS STREAM FROM THE CAVES AT DUSK
-L-R-LL SHE PLANNED THE FEAST AND HE BAKED THE BREAD
--RLR-- THE STABLE BOYS BRUSHED THE MANES OF THE HORSES
LR-L-L- THE MATES PAINTED THE PLANKS OF THEIR CANOES
LL-L-R- STIR THE COALS AND WARM YOUR HANDS AT THE HEARTH
--R-LR- SHE TREATS HER PLANTS LIKE SLEEPING PRINCES
LL-LRR- THE DRIVERS PARKED THEIR CARTS NEAR THE INN
-L-L-RL A FLOCK OF PLOVERS STREAMED OVER THE SNOWY PEAKS
L-LR-R- BEARS OFTEN STEAL THE ORANGES FROM THESE CRATES
RR-LL-R THEY SPLICED THE ROPES AND RAISED THE SAILS
RR-L--- THE PLOVERS SPRINT ALONG THE COLD SHORE
-R---LL ALWAYS THANK THE PIPERS AND PRAISE THEIR STORIES
-R-RL-- THEY SEATED THE PRINCESS NEAR THE HEARTH
-R-RRLR NEVER BRING A BEAR TO THE STABLES IN SPRING
-R--RRL HEAT THE CREAM AND GRATE THE ORANGES
L---RRL HIS STORIES SCARED THE SMALL PRINCES
LL--R-- THEIR PLANES CARRY WHEAT AND SPICES TO THE COAST
LR--RR- SHE TREATS HER PLANTS LIKE OLD FRIENDS
LL--RLL THE BARDS STRAINED THEIR VOICES AT THE FEAST
L-RR--- THE HORSES STEAMED IN THE COLD STABLE
--LRLR- HER BROTHERS PLANTED THESE PALMS FOR HER
-LL---R THE COLD WINDS SWEPT THE PETALS OVER THE MOAT
L-L---R SHE BLAMED THE SPRITES FOR THESE CRACKED PLATES
R-LLR-R THE PRINCESS SPARRED WITH HER ARCHERS IN SPRING
-L-L-LR THE BEARS ARE SLEEPING NEAR THE STREAM
-LL-RR- SPREAD THESE PETALS OVER THE TABLES TONIGHT
RRLR-L- ALAS THE PIPERS DRANK OUR PRIZED BRANDY
-L-RLL- THEY STARRED IN MANY PLAYS ABOUT PIRATES
L---LLR THE CRANES WADED THROUGH THE COLD STREAM
L--L--R THEY TRADED THEIR SPICES FOR FOUR HORSES
LLR-R-R THE PIRATES BURIED THEIR PEARLS NEAR THE PINES
LL-R-RL THE SEALS BASK ON THE WARM STONES
LLLRL-- YOU LEFT YOUR PAINTS ON THE STAIRS AGAIN
-RLRL-L WE SHALL FEAST WHEN THE BOATS LAND WITH SPICES
LR-L--L THE SNOW SLOWED THE TRAINS FOR HOURS
-LR-L-- THE BEARS DID NOT FIND OUR STORES OF GRAIN
L--R-L- FOUR TIGERS ARE SLEEPING UNDER THESE PLANKS
--L--LR THE PRINCES WAITED BUT THE PRINCESS NEVER CAME
RL-R--R A STRAY HORSE ATE THE PETALS FROM HER BRAIDS
-RR-RL- THE BARONS CLEANED THEIR CANOES NEAR THE STREAM
R--L--R THE PLANTS GROW STRONG WHEN THE SPRING RAINS START
-L---RL THE WEAVERS SPREAD THEIR CLOTHS NEAR THE STREAM
RLLR--L THE GUESTS PRAISED THE PRAWNS AND THE PIPERS
-L--LRR THE BRIDE AND HER MOTHER BRAIDED THE BREAD
L-RRLL- THE CLOCKS STARTED WHEN THE PRINCESS WOKE
LR-RR-R THE LAMPS SPARKLED ALONG THE SNOWY BRIDGES
-RL-L-- A STARTLED BEAST SPRINTED OVER THE HEATH
RLLLR-- WE STARTED THE FEAST WITHOUT THE PRINCE
--L--RR MY BOOTS ARE DRYING NEAR THE HEARTH
-LR-R-R THE PRINCES SPARRED UNTIL THEIR SPEARS BROKE
LL----R SHE WRAPS HER PLANTS IN CLOTH WHEN IT SNOWS
R-L-LR- THE GUESTS PRAISED THE BREAD AND THE BRANDY
-RLL-LR THE DRIVERS CARTED THE TRUNKS TO THE PALACE
R--R-L- THE PRINCE AND THE PIPER SHARED A PEAR
R---R-L SHE TRADED HER SPEARS FOR STRINGS OF PEARLS
-L--RL- THEY STACKED THE CRATES NEAR THE STABLES
-RL--R- THE CATS LICKED THE SPICES FROM THE PRAWNS
RL----R SHE STEERED THE BOAT PAST THE SHARP STONES
-LRRRL- THE QUEEN NEVER SHARES HER ORANGES WITH THE MAIDS
--RLLR- THOSE BRATS HID MY BOOTS IN THE STABLES
---LRL- MANY WEARY KNIGHTS FEARED THE SLEEPING BEASTS
--L--RL SWEEP THE STAIRS BEFORE THE GUESTS ARRIVE
R----LL THEY SPLICED THE STRANDS AND RAISED THE MASTS
L--L-R- THE TRAMPS WARMED THEIR PAILS OVER THE HEARTH
-LRRR-- THE WOLVES GROWL NEAR THE SLEEPING PALACE
LL-RL-- SHE SWEPT THE PETALS FROM THEIR BRAIDS
--RLRL- THE PLOVERS ARE SLEEPING NEAR THE SPRINGS
L--RL-L HER BROTHER GROWS ORANGES ALONG THE COASTS
----RLL CHASE THESE BEASTS FROM YOUR SPROUTS
RLR-L-L THE STORMS TRAPPED THE SKIERS NEAR THE PEAKS
---LRR- THE PINES SWAY WHEN THE SPRING WINDS BLOW
L-LLRR- THEY STORE THEIR SPICES UNDER THE PLANKS
R-L---R THE PRINCESS TRIMMED THE THORNS FROM HER ROSES
L-R---R THESE PEARS ARE SPICED AND THE PRAWNS ARE STEAMED
-RLLL-- THE FROGS STARTED THEIR SONGS AT DUSK
RL-LRL- NEVER TRUST THESE PRINCES WITH YOUR SPICES
LRL-L-L THE CLOVER SPROUTS WHEN THE SPRING FLOODS END
RLRRL-- THEY PLANTED THEIR SPEARS IN THE SNOWY GROUND
-R-L--R DRINK YOUR BRANDY BEFORE THE TRAIN LEAVES
-LR-L-R SHE PLANTED FOUR PINES BESIDE THE STREAM
RR-L--R WE STAMPED OUR FEET AND SPRINTED TO THE HEARTH
LLRL--- SHE HEARS THE PIPERS FROM HER BED AT NIGHT
RR-LR-R THE PAINTERS LEFT THEIR BRUSHES ON THE STAIRS
-RL-RL- THE PIPER STARED WHEN SHE BRAIDED HIS BEARD
----LRL FOUR OLD HEARTHS HEATED THE WHOLE PALACE
R-R-L-- HER HORSES FEEL COLD AFTER THE SPRING RAINS
RRL---- THE TIGERS STARED AT THE STARTLED PIPERS
L----RR PAINT THE OLD STABLES BEFORE SPRING COMES
-R-LR-- THEIR BROTHERS SPRINTED FOR THE LAST TRAIN
L----LR THESE STAIRS LEAD TO THE SPIRES OF HER PALACE
RLL---L THE ARTIST PAINTED THE PLAINS IN SPRING
-RRR--L THEY SEATED THE ARCHERS NEAR THE PIPERS
-RL-L-R THOSE CLOUDS WILL BRING SLEET TO THE PLAINS
-RR-LL- THIS STREAM FLOWS PAST THE OLD STABLES
RL--R-L THE PIPERS FEASTED WHILE THE PRINCES SLEPT OUTSIDE
-RL--L- SHE PAINTED THE STARS ON HER CHAIR
-RLRL-R BRING THE BRANDY AND THE BREAD TO THE PRINCE
---LR-L THEY HEATED THE STONES AND BOILED THE BEANS
RRL-R-R THE COOKS GRATED ORANGES OVER THE PEARS
L---RR- LEAVE YOUR BOOTS AND SKATES NEAR THE HEARTH
-L-RLLR YOUR BROTHERS SKATED HERE UNTIL THE STARS FADED
-R-L--L WE CANNOT START THE FEAST WITHOUT BREAD
RLRR-L- THEY STRAPPED THEIR SPEARS TO THE SLEDGES
RL-R-LR THE WAITER BROUGHT FOUR PLATES OF PRAWNS
LRR-RR- WATCH THE PLANETS WHILE YOUR BROTHERS SLEEP
-R-LL-R THE CRANE SPEARED A TROUT IN THE STREAM
R--L--L THEIR CRATES HOLD PRAWNS AND PEARLS FOR THE PRINCESS
LL-RR-- THE COOKS AND THE WAITERS SHARED THE TIPS
R--LLL- MANY CRANES ARE SLEEPING ON THE STABLES
-LR-RLL THE PILOTS STEERED THEIR PLANES THROUGH CLOUDS
-LR-R-- THE PRINCE OF THIEVES STOLE YOUR ORANGES
L-RR-LR A CLOUD OF SPARKS STREAMED OVER THE SPIRES
---LLRL SHE SCARED THE CROWS FROM THE WHEAT
RL-RLL- NOBODY HEARD THE SCREAMS OF THE TRAPPED PLOVERS
LLL---R THE DRIVERS CROSSED THE PLAINS WITH THEIR MULES
R-RLR-R THEY HEARD MANY SCREAMS FROM THE STABLES
-RRLR-- SHE BREWED A SPICED TEA FROM THESE PETALS
L-LRL-L THEY SPILLED PAINT ON THE BRAIDED RUGS
-LRR-R- THE STREAMS TURN BROWN AFTER THE RAINS
-R---RL A SPARKLING SPRING TRICKLED THROUGH THE CRATERS
RL-R--L YOU WILL FIND THE SPICES NEAR THE ORANGES
--L-RRR HER SCARF SPARKLED IN THE COLD WINDS
L---R-R THE RANGERS FOUND FRESH TRACKS NEAR THE STREAM
-L-R-L- YOUR BOATS DRIFTED PAST THE STONE BRIDGE
-L-L-R- THE STREAMS SPARKLED WHEN SPRING CAME
--RL--L SPARE THE PLANTS AND TRAP THE FLIES
--RRLR- THE BELLS STARTLED THE BATS IN THE SPIRES
--R-L-L SHE SCRAPES THE PLANKS AND WE PAINT THEM AGAIN
R-RLRL- YOU NEVER CLEANED THE GRATES IN THESE HEARTHS
-R-RRL- THE COLD RAIN DRAINS AWAY FROM THE CRATERS
LRLRR-- THE TIDE TRAPPED MANY CRABS ON THE SHORES
-RL--RL FOLLOW THE STREAM UNTIL YOU REACH THE PINES
-L-RRL- WE SHALL PAINT THE PLANETS ON YOUR CHAIRS
L-R--R- THE STARTLED LAMBS BLEAT NEAR THE STABLES
L-RL-L- THE CRABS SWARMED OVER THE SPARKLING STONES
LLRR--- THE PLANES NEVER LAND NEAR THE PALACES
LRRL--- THE COLD SLEET STINGS THEIR FACES NEAR THE PEAKS
LLR--RL THE STORKS PLACED THEIR NESTS ON THE SPIRES
R-R-LRL THEY CHEERED WHEN THE FLEETS REACHED THE SHORES
-LLRRR- I PLANTED SPROUTS BUT THE PLOVERS ATE THEM
-R-LL-L THEY NEVER FOUND THE PEARLS OF THE PRINCESS
--R-L-R THE SPRING RAINS FLOODED THE STABLES
-LR-L-L THE SAILORS TRADED THEIR BRANDY FOR BREAD
-L---RR A STRANGER PLACED THESE SPRIGS NEAR THE HEARTH
L-RR-R- THOSE STRANGE PRINTS ARE THE TRACKS OF PLOVERS
----LLR THE RAIN DRAINS SLOWLY FROM THE PLAINS
-RL-R-R SHE PLEASED THE CROWDS WITH HER STORIES
RL-L--L DUST COATS THE CRATERS OF THESE STRANGE PLANETS
-LLR-RR THE ARCHERS STARVED WHILE THE BARONS FEASTED
-L--L-R THE RANGERS TRACKED THE BEASTS ACROSS THE PLAINS
R--R-RL THE PIPERS PLAYED AND THE CROWDS STARED
-RLL--L THE PRINCESS GREW BOLD AND GRABBED THE SPEAR
RL--RLR THE PEARS DROPPED INTO THE SPARKLING STREAM
--LL-R- THE SKATERS TRACED RINGS ON THE BLACK ICE
--LLLRR YOUR STARTLED HORSES STRAYED INTO THE CLOVER
-RLLR-L THEY DRAINED THE MOATS AND PLANTED WHEAT
--RRLRR SHE TRAINED HER HOUNDS WITH SCRAPS OF MEAT
--L-LRL BRING YOUR FRIENDS TO THE SPRING FAIR
LR--LLL HE PLAYS THE PIPES WHILE SHE BEATS THE DRUM
R-LL-RL WE NEVER HEARD THE ENDS OF HER STORIES
--RL-R- THE SPROUTS WILL NOT GROW ON THE SNOWY PEAKS
R--L-L- THE MAIDS COVERED THE TABLES WITH PETALS
LRR---R THE SPARKS SCARED THE HORSES IN THE STABLE
-RRLR-L THE WAVES SPARKLED BENEATH THE BLACK PIERS
-L-LR-- THE GOATS STRIPPED YOUR BEST PLANTS
---L-RR THE ARCHERS HEATED THEIR SPEARS IN THE COALS
-R-L-L- THE BEASTS ARE SLEEPING IN THEIR WARM STABLES
LRR-L-- I TRADED MY PAINTS FOR FOUR BROWN HORSES
-LR-LLL THE SPIDERS ARE SLEEPING IN YOUR STABLES
R-L---L THE PLOVERS HIDE AMONG THE FERNS IN SPRING
LLR-RL- THE BAKER STARTS HIS BREAD BEFORE THE PLANETS FADE
R--LRLR FOUR SPARKLING STREAMS FEED THE GREAT LAKES
-L-RL-- THE MAIDS LEFT THEIR PAILS NEAR THE PLANKS
L-RRLR- THEY NEVER PLANNED FOR THE SPRING FLOODS
--R-LLL HER PLANTS CLIMBED OVER THE STONE ARCHES
--LLRLL SHE TAPPED THE PANES AND THE CROWS STARED
-R-LLL- THE BROTHERS FARMED THE PLAINS FOR YEARS
-RR-L-- THE HENS SCRATCH FOR GRAIN NEAR THE STABLES
--L-LR- FOUR PALE GHOSTS STREAMED DOWN THE STAIRS
L-RR-L- WE PARED THE ORANGES AND POURED THE BRANDY
R-L-LRR THE PEARLS ROLLED DOWN THE STAIRS OF THE PALACE
-LLL--R MANY STARTLED PHEASANTS DARTED ACROSS THE HEATH
---RRLR THE BALD PIPER STILL SWIMS IN THESE STREAMS
--RLLL- THE BOARS RUINED THE SPROUTS NEAR OUR STABLES
R-RR--L SHE NEVER WEARS HER CROWN AT THE TABLE
-LRL-L- THE BRIDES TOSSED THEIR FLOWERS TO THE CROWD
R---LRL THE PLANETS ROAM AMONG THE SPARKLING STARS
RLL-L-- THE RANGER POINTED AT THE FRESH PRINTS IN THE SNOW
--RR-L- THE FLAMES CRACKLED AND THE SPARKS FLEW
R-R--L- SHARE YOUR ORANGES WITH THE WEARY TRAMPS
-R--RL- SHE SHOWED HER PRINTS TO THE GUESTS
---RRL- THE RANGER AND HER GOATS CROSSED FOUR STREAMS
LR--R-R THEY STARTED THE FIRES AND HEATED THE BEANS
R-RL--- WE PLANTED MANY PALMS NEAR THE PALACE
-LRL--R THEIR HORSES DRANK FROM THE COLD SPRING
LR--RL- THEY STARED AT THE PLANETS UNTIL THEIR TEA COOLED
-RLL--R THE WEARY BARDS TRADED STORIES NEAR THE HEARTH
RL--LRL WE BRAVED THE COLD STREAMS AND REACHED THE PALACE
RR--L-- THE ARCHERS SPARRED NEAR THE FROZEN SPRINGS
--LRL-- THESE STORIES ARE PLAIN BUT THE PRINCES LIKE THEM
RR---RL SOMEONE PLANTED BEANS IN MY CANOES NEAR THE STREAM
----LRR THEY HEATED THE PRAWNS ON THE FLAT STONES
LR-RR-- THE FROST PAINTED PLANETS ON THE PANELS
-R-RR-L HER STORIES SPARKLED LIKE THE STARS
LRLR--- SHE STORED HER PAINTS IN OLD PAILS
-LR---R THE STARS FADED AND THE LARKS STARTED THEIR SONGS
R--LLRL THEY PLANED THE PLANKS AND PAINTED THE MASTS
RR--R-L A STRANGER LEFT THESE PEARLS ON THE CHAIR
-LLR-RL BLEND THE SPICES AND STRAIN THE CREAM
LRLLR-- HER BROTHERS CARVED THESE PANELS FOR THE PALACE
---L-LR WE HEARD THE PIPERS ACROSS THE PLAIN
-RRL--R FOUR BALD BARONS STORED THEIR BRANDY HERE
-R-R-LR THEY SPREAD SPICED CREAM ON THEIR TOASTED BREAD
L-R-LL- HER BROTHERS BROUGHT PEARS AND SPICES TO THE FEAST
--LRR-R THEY MOPPED THE STABLES AND CLEANED THE PANELS
-R--R-L SHE CHARMED THE BEASTS WITH HER PIPES
-L--RR- THE BANDS PLAYED UNTIL THE STARS FADED
LRRR--R THE HEARTHS CRACKLED AND THE SPARKS STREAMED UP
LLR--L- THESE PEARLS BELONG TO THE OLD PRINCESS
L-LRL-- HE SWEEPS THE HEARTH AND SHE STACKS THE LOGS
RL-RR-R WE TRAPPED THE MICE BUT SPARED THEIR LIVES
RR-L--L FOUR HUNGRY BEARS RAIDED THE STORES
R-L-L-R WE HEARD STRANGE CHANTS FROM THE SPIRES
LLR--LR THE SNOWS SLOWED THE DRIVERS FOR WEEKS
--RLL-R THE PLOVERS SPARED OUR PLANTS AGAIN
R--L-R- THE RAVENS SLEEP ON THE STAIRS OF THE PALACE
RL---RL THE CRANES STALKED THROUGH THE SPARKLING STREAM
-RLLRL- THE YOUNG PRINCESS TAMED FOUR GROWLING TIGERS
