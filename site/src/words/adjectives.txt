ABLE AGED AIRY AMBER ANCIENT ANGRY APT ARCTIC BAD BALD BARE BEST BETTER BIG BITTER BLACK BLAND
BLANK BLEAK BLIND BLOND BLUE BLUNT BOLD BONY BORING BRASH BRAVE BRAVER BRIEF BRIGHT BRIGHTER BRISK
BRITTLE BROAD BROKEN BROWN BUSY CALM CHARMING CHEAP CHIEF CHILLY CLEAN CLEANER CLEAR CLEVER CLOSE
CLOSER CLOUDY COLD COLDER COLDEST COOL COSY COY CRAFTY CRAZY CREAMY CRISP CROSS CRUDE CRUEL CURT
CUTE DAFT DAMP DARING DARK DARLING DEAD DEAF DEAR DEAREST DEEP DIM DIRE DIRTY DRAB DREAMY DROWSY
DRUNK DRY DULL DUSTY EAGER EARLY EARTHY EASTERN EASY ELDER EMPTY EVEN EVIL FAINT FAIR FALLEN FALSE
FAMOUS FANCY FAR FAST FAT FIERCE FINE FINER FIRM FIRST FIT FLAT FLEET FOND FRAIL FRANK FREE FRESH
FRIENDLY FROSTY FROZEN FULL FUNNY GENTLE GIANT GLAD GLASSY GOLD GOLDEN GOOD GRAND GRASSY GRAVE GRAY
GREAT GREEDY GREEN GREY GRIM HAIRY HALE HANDY HAPPY HARD HARDY HARSH HASTY HEALTHY HEARTY HEAVY
HIDDEN HIGH HOARSE HOLLOW HOLY HONEST HOT HUGE HUMBLE HUNGRY ICED ICY IDLE ILL INNER IRATE IRON
JOLLY KEEN KIND LAME LARGE LAST LATE LAZY LEAN LEFT LIGHT LIGHTER LITTLE LIVE LIVELY LONE LONELY
LONG LOST LOUD LOVELY LOVING LOW LOWER LOWLY LOYAL LUCKY LUSH MAD MAIN MEAN MEEK MERE MERRY MIGHTY
MILD MISTY MODEST MOIST MOSSY MUDDY MUTE NARROW NEAR NEAT NEW NEXT NICE NOBLE NOISY NORTHERN ODD
OLD OLDER OLDEST ONLY OPEN OTHER PALE PARING PAST PATIENT PERT PIED PINK PLAIN PLEASANT PLEASING
PLUCKY PLUMP PLUSH POLAR POLITE POOR PRETTY PRIM PRIME PROUD PURE QUAINT QUICK QUIET RAINY RAPID
RAPT RARE RASH RAW READY REAL RED RICH RIGHT RIPE ROSY ROUGH ROUND ROYAL RUDE RUSTY SACRED SAD SAFE
SAGE SALTY SAME SANDY SANE SCANT SCARCE SCARY SECRET SHADY SHAGGY SHALLOW SHARP SHEER SHINY SHORT
SHY SICK SILENT SILLY SILVER SIMPLE SLEEK SLEEPY SLENDER SLICK SLIGHT SLIM SLOW SLOWER SLY SMALL
SMART SMOOTH SNOWY SNUG SOBER SOFT SOLE SOLID SORE SORRY SOUR SPARE SPARING SPARSE SPRY STABLE
STAID STALE STARK STARRY STARTLING STEADY STEAMY STEEP STERN STILL STONY STORMY STOUT STRANGE
STRANGER STRAY STRICT STRONG STRONGER SUDDEN SUNNY SURE SWEET SWIFT TALL TAME TAN TART TENDER THICK
THIN THIRSTY TIDY TIGHT TIMID TINY TIRED TORN TOUGH TRIM TRUE TRUSTY UGLY VAIN VAST WAN WARM WARY
WEAK WEALTHY WEARY WEE WEIRD WESTERN WET WHITE WHOLE WICKED WIDE WILD WILY WINDY WISE WISER WITTY
WOODEN WORN WORST WRONG WRY YELLOW YOUNG YOUNGER
