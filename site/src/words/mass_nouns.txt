AGE AIR ALE ANGER ART ASH AWE BARK BEAUTY BEER BLAME BLOOD BRAN BRANDY BRASS BREAD BRINE BROTH
BUTTER CALM CANDY CARE CASH CHALK CHANCE CHANGE CHEESE CLAY CLOTH CLOVER COAL COCOA COFFEE COLD
COLOR COMFORT COPPER CORN CREAM DANGER DARK DAWN DEATH DELIGHT DESIRE DEW DINNER DIRT DOUBT DREAD
DUSK DUST EARTH EASE FAME FAT FATE FEAR FIRE FISH FLOUR FOAM FOG FOOD FORCE FROST FRUIT FUN FUR GAS
GIN GINGER GLASS GLOOM GLUE GOLD GRACE GRAIN GRASS GRAVEL GRIEF GROUND HAIL HAIR HAM HARM HASTE
HATE HAY HEALTH HEAT HEATHER HEAVEN HELP HONEY HOPE HUNGER ICE INK IRE IRON IVY JAM JOY JUICE KIN
LACE LAND LARD LAUGHTER LEAD LEATHER LIFE LIGHT LINEN LORE LOVE LUCK MAGIC MAIL MARBLE MEAD MEAT
MEMORY METAL MILK MINT MIST MONEY MOONLIGHT MOSS MUD MUSIC NATURE NIGHT NOISE NOON OIL ORE PAIN
PAINT PAPER PASTE PEACE PEAT PEPPER PI PITY PLAY POETRY PORK POWER PRAISE PRIDE PROSE RAGE RAIN
READING RENT REST RICE RIME ROCK ROE ROPE RUBBLE RUM RUST RYE SALT SAND SAP SAUCE SENSE SHADE SHAME
SILENCE SILK SILT SILVER SKILL SKIN SLATE SLEEP SLEET SLUSH SMOKE SNOW SOAP SOIL SONG SOOT SORROW
SOUP SPACE SPEED SPICE SPITE SPORT SPRAY SPRING STARLIGHT STEAM STEEL STEW STONE STRAW STRING SUGAR
SUMMER SUNLIGHT SUPPER SWEAT TALK TAR TASTE TAT TEA THOUGHT THUNDER TIMBER TIME TIN TOAST TRADE
TREASON TREASURE TROUBLE TRUST TRUTH TWINE USE WATER WAX WEALTH WEATHER WHEAT WHEY WIND WINE WINTER
WIRE WISDOM WIT WOE WONDER WOOD WOOL WORK WRATH YARN YEAST YOUTH
