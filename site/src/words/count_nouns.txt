ACE ACHE ACORN ACRE ACT ACTOR AD AGE AID AIDE AIM AIR ALE ALLEY ALLY ANCHOR ANGEL ANGLE ANIMAL
ANKLE ANSWER ANT ANTLER APE APPLE APRON ARC ARCH ARCHER AREA ARK ARM ARMY ARROW ART ARTIST AUNT
AURORA AXE BABY BACK BADGE BADGER BAG BAKER BALL BALLOON BAN BAND BANDIT BANG BANK BANKER BANNER
BAR BARB BARD BARGE BARK BARN BARON BASE BASIN BASKET BASS/BASS BAT BATH BATHER BAY BEACH BEAD BEAK
BEAM BEAN BEAR BEARD BEARER BEAST BEAT BEATER BEAUTY BEAVER BED BEE BEER BEET BEETLE BELL BELT
BENCH BEND BERRY BET BID BIKE BILL BIN BIRCH BIRD BIT BITE BLADE BLANKET BLAST BLAZE BLIZZARD BLOCK
BLOOM BLOSSOM BLOW BOA BOAR BOARD BOAST BOAT BODY BOG BOLT BOND BONE BOOK BOOT BORDER BORE BOSS BOT
BOTHER BOTTLE BOUGH BOULDER BOW BOWL BOX BOY BRA BRAD BRAID BRAIN BRAKE BRANCH BRAND BRANDY BRAT
BREAK BREATH BREEZE BRICK BRIDE BRIDGE BRIG BRIM BROOK BROOM BROTHER BROW BRUSH BUCKET BUD BUG BULL
BUN BUNCH BUS BUSH BUTTON CAB CABIN CABLE CAFE CAGE CAKE CALF/CALVES CALL CAMEL CAMP CAMPER CAN
CANAL CANDLE CANE CANOE CAP CAPE CAPTAIN CAR CARD CARE CAROL CARP CARPET CARROT CART CARVER CASE
CASK CASTLE CAT CAVE CELL CELLAR CHAIN CHAIR CHAMP CHANCE CHANGE CHANT CHAP CHARM CHART CHASE
CHASER CHAT CHEAT CHEEK CHEER CHEESE CHEF CHEST CHICK CHIEF CHILD/CHILDREN CHILL CHIME CHIMNEY CHIN
CHIP CHOIR CHORD CHORE CHURCH CITY CLAM CLAMP CLAN CLAP CLASS CLAW CLIFF CLIMB CLIP CLOAK CLOCK
CLOD CLOT CLOTH CLOUD CLOWN CLUB CLUE COACH COAL COAST COAT COB COD/COD CODE COIL COIN COLOR COLT
COMB COMET COMFORT CON CONE COOK COOT COP CORD CORE CORK CORNER COT COTTAGE COUCH COUNT COUNTRY
COUNTY COURT COUSIN COVE COVER COW CRAB CRACK CRADLE CRAFT CRANE CRATE CRATER CREAK CREEK CREST
CREW CRIB CRIME CROOK CROP CROSS CROW CROWD CROWN CRUMB CRUST CRY CRYSTAL CUB CUBE CUE CUP CUR CURE
CURL CURSE CURTAIN CURVE CUT DAD DAM DAME DANCE DANCER DANGER DART DATE DAUGHTER DAWN DAY DEAL DEAN
DEAR DEATH DECK DEED DEER/DEER DELIGHT DEN DENT DESERT DESIRE DESK DESSERT DEVIL DIAL DIAMOND DINER
DINNER DIP DISH DITCH DIVE DIVER DOCK DOCTOR DOE DOG DOLL DOME DON DOOR DOSE DOT DOUBT DOVE DRAGON
DRAIN DRAKE DRAM DRAWER DREAM DREAMER DRESS DRIFT DRIFTER DRINK DRIP DRIVE DRIVER DRONE DROP DRUM
DUCK DUKE DUNE EAGLE EAR EARL EASEL EDGE EEL EGG ELBOW ELDER ELF/ELVES ELK/ELK ELM EMBER END ENGINE
ERA EVE EVENING EVENT EWE EYE FABLE FACE FACT FAD FAIR FAIRY FALL FAMILY FAN FANG FARM FARMER FATE
FATHER FAWN FEAR FEAST FEAT FEATHER FEE FELLOW FEN FENCE FERN FERRY FEST FIDDLE FIELD FIEND FIG
FIGHT FIGHTER FILE FIN FINCH FINDER FINGER FIR FIRE FISH/FISH FIST FJORD FLAG FLAKE FLAME FLAP FLAT
FLAW FLEA FLEET FLIGHT FLING FLOAT FLOCK FLOE FLOOD FLOOR FLOW FLOWER FLUTE FLY FOAL FOE FOG FOLD
FOOL FOOT/FEET FORCE FOREST FORGE FORK FORM FORT FOUNTAIN FOWL FOX FRAME FRIEND FRIGHT FROG FROST
FROWN FRUIT FUR GAME GANDER GAP GARDEN GARDENER GATE GEM GENT GHOST GIANT GIFT GIN GIRL GLACIER
GLADE GLASS GLEAM GLEN GLIDER GLOBE GLOVE GLOW GOAL GOAT GOD GOOSE/GEESE GOWN GRAIN GRAPE GRATE
GRAVE GRID GRIN GROOM GROUND GROVE GROWER GROWL GUARD GUEST GUIDE GULL GUN GUST GUT HAIR HALL HAM
HAND HARBOR HARE HARP HART HAT HAWK HEAD HEAP HEART HEARTH HEATER HEATH HEAVEN HEDGE HEEL HEIR HEN
HERB HERD HERON HILL HINT HIP HIVE HOE HOG HOLE HOME HOOD HOOK HOP HOPE HORN HORSE HOSE HOST HOSTEL
HOTEL HOUND HOUR HOUSE HOWL HUB HUE HUG HUNT HUNTER HUSBAND HUT HYMN ICE ICICLE IDEA IGLOO IMP INCH
INK INN IRON ISLAND ISLE ITCH JAM JAR JAW JAY JESTER JET JEWEL JOB JOKE JOURNEY JOY JUDGE JUG
KETTLE KEY KID KING KISS KIT KITCHEN KITE KITTEN KNEE KNIFE/KNIVES KNIGHT KNOT LAB LAD LADDER LADLE
LADY LAIR LAKE LAMB LAMP LANCE LAND LANE LANTERN LAP LARK LATCH LAUGH LAW LAWN LAYER LEADER
LEAF/LEAVES LEAK LEAP LEASE LEDGE LEG LEMON LESSON LETTER LEVER LIAR LID LIE LIFE/LIVES LIFT LIGHT
LILY LIMB LIME LINE LINER LINK LION LIP LIST LISTENER LOAF/LOAVES LOAN LOBBY LOCK LODGE LODGER LOFT
LOG LOOM LOON LOOP LORD LOT LOVE LOVER LUTE MA MAID MAIDEN MAN/MEN MANE MANOR MAP MAPLE MARE MARK
MARKET MARSH MASK MAST MASTER MAT MATCH MATE MEADOW MEAL MELON MEMORY METAL MILE MILL MILLER MIND
MINE MINER MINISTER MINSTER MINT MINUTE MIRROR MIST MITTEN MOAN MOAT MOLE MOMENT MONK MONKEY
MONSTER MONTH MOOD MOON MOOR MOOSE/MOOSE MOP MORNING MOTE MOTEL MOTH MOTHER MOUND MOUNT MOUNTAIN
MOUSE/MICE MOUTH MUG MULE MUSE NAIL NAME NAP NECK NEEDLE NEIGHBOR NEST NET NIECE NIGHT NOD NOISE
NOSE NOTE NOVEL NUN NURSE NUT OAK OAR OAT OATH OCEAN ODE OIL OMEN ONE ONION ORANGE ORCHARD ORDER
ORE ORGAN OTHER OTTER OVEN OWL OWNER OX/OXEN PA PACK PACT PAD PAGE PAIL PAIN PAINT PAINTER PAINTING
PAIR PAL PALACE PALM PAN PANE PANEL PAPER PARENT PARK PARROT PART PARTY PAST PATCH PATE PATH
PATIENT PATRON PAW PAWN PEA PEACH PEAK PEAL PEAR PEARL PEASANT PEBBLE PEG PEN PENGUIN PERSON/PEOPLE
PEST PET PETAL PHEASANT PIANO PIC PICTURE PIE PIECE PIER PIG PIKE PILE PILL PILLAR PILLOW PILOT PIN
PINE PINT PIPE PIPER PIRATE PIT PITCHER PLACE PLAIN PLAN PLANE PLANET PLANK PLANT PLANTER PLATE
PLATTER PLAY PLAYER PLEA PLOT PLOVER PLOW PLUM PLUME POD POEM POET POINT POLE POND PONY POOL PORCH
PORT PORTER POSE POST POSTER POT POTTER POUND POWER PRANK PRAWN PRAYER PREACHER PRESENT PRICE
PRIEST PRIG PRINCE PRINCESS PRINT PRINTER PRIZE PUDDLE PUFFIN PUN PUP PUPIL PUPPET QUEEN QUEST
QUESTION QUILT RABBIT RACE RACER RACK RAFT RAG RAID RAIL RAIN RAKE RAM RAMP RANCH RANGE RANGER RANK
RANT RAT RATE RAVEN RAY READER REALM REAM REASON REED REEF REEL REINDEER/REINDEER REST RHYME RIB
RIDDLE RIDE RIDER RIDGE RIFT RIG RIM RING RINK RITE RIVER ROAD ROAR ROAST ROBE ROBIN ROCK ROCKET
ROD ROLL ROOF ROOK ROOM ROOST ROOSTER ROOT ROPE ROSE ROUTE ROVER ROW ROWER RUG RUIN RULE RULER RUN
RUNE RUNNER SACK SADDLE SAGE SAIL SAILOR SAINT SALE SALMON/SALMON SAND SAUNA SAW SCALE SCAR
SCARF/SCARVES SCENT SCHOOL SCORE SCOUT SCRAP SCREAM SCREEN SEA SEAL SEAM SEASON SEAT SECRET SEED
SEER SENSE SENTENCE SERVANT SET SHADE SHADOW SHAPE SHARD SHARE SHARK SHED SHEEP/SHEEP SHEET
SHELF/SHELVES SHELL SHEPHERD SHIELD SHIN SHIP SHIRT SHIVER SHOE SHOOT SHOP SHORE SHOT SHOULDER
SHOUT SHOVEL SHOW SHOWER SHRUB SIDE SIGH SIGHT SIGN SIN SINGER SINK SINNER SIP SIR SIREN SISTER
SITE SKATE SKATER SKI SKIER SKILL SKIN SKIRT SKY SLAB SLATE SLED SLEDGE SLEEPER SLEEVE SLEIGH SLICE
SLIDE SLING SLIP SLIPPER SLIVER SLOPE SLOT SMILE SNACK SNAIL SNAKE SNARE SNEER SNORE SNOW SNOWFLAKE
SNOWMAN/SNOWMEN SOB SOCK SOFA SOLDIER SON SONG SORE SORROW SORT SOUL SOUND SOUP SOW SPA SPACE SPADE
SPAN SPAR SPARK SPARROW SPEAR SPELL SPICE SPIDER SPIKE SPIN SPINE SPIRE SPIRIT SPOON SPORT SPOT
SPOUT SPRIG SPRING SPRINT SPRITE SPROUT SPRUCE SPY SQUIRREL STABLE STACK STAG STAGE STAIN STAIR
STAKE STALL STAMP STAND STAR STARE STARLING START STATE STATION STATUE STEAK STEAMER STEED STEM
STEP STEW STICK STING STITCH STOAT STONE STOOL STOP STORE STORK STORM STORY STOVE STRAIN STRAND
STRANGER STRANGLER STRAP STRAW STREAM STREAMER STREET STRING STRIP STRIPE STROKE STUDENT SUIT
SUITOR SUM SUMMER SUN SUPPER SWALLOW SWAMP SWAN SWARM SWEATER SWIG SWING SWITCH SWORD TAB TABLE
TACK TAG TAIL TAILOR TALE TALK TANK TAP TAPE TARE TART TASK TASTE TEA TEACHER TEAM TEAR TEE TENANT
TENT TERN TEST THAW THIEF/THIEVES THING THORN THOUGHT THREAD THREAT THRONE THRUSH THUMB TICK TICKET
TIDE TIE TIER TIGER TILE TIME TIN TIP TOAD TOE TOMB TON TONE TONGUE TOOL TOOTH/TEETH TOP TORCH TOUR
TOURIST TOWEL TOWER TOWN TOY TRACE TRACK TRADE TRAIL TRAIN TRAINER TRAM TRAMP TRAP TRAVELER TRAY
TREASURE TREAT TREE TRIAL TRIBE TRICK TRIP TROLL TROUBLE TROUT/TROUT TRUCK TRUMPET TRUNK TRUTH TUB
TUBE TULIP TUNE TURN TWIG TWIN TWITCH UNCLE URN VALE VALLEY VAN VASE VAT VEIL VERSE VEST VET
VILLAGE VINE VIOLET VIOLIN VISIT VISITOR VOICE VOLE VOW VOWEL WAG WAGE WAGON WAITER WAKE WALK
WALKER WALL WALRUS WAND WANDERER WAR WARD WARDEN WASP WATCH WATCHER WATER WAVE WAY WEAVER WEB
WEDDING WEED WEEK WELL WHALE WHEEL WHIP WHISKER WHISPER WIFE/WIVES WIG WILLOW WIN WIND WINDOW WINE
WING WINK WINNER WINTER WIRE WISH WIT WITCH WIZARD WOE WOLF/WOLVES WOMAN/WOMEN WONDER WOOD WORD
WORK WORKER WORLD WORM WOUND WREATH WRECK WREN WRIST WRITER YARD YARN YEAR YOUTH
