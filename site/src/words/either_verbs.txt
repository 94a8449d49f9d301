ACT AGE AIM ANSWER ASK BAKE BANG BAT BATHE BEG BEGIN/BEGAN BEND/BENT BET/BET BITE/BIT BLEND
BLOW/BLEW BOIL BREAK/BROKE BREATHE BREW BUILD/BUILT BURN CALL CARVE CHANGE CHANT CHEAT CHEER CHEW
CHOOSE/CHOSE CLAP CLEAN CLEAR CLIMB CLOSE COOK COOL COUNT CRACK CRASH CROSS CRUMBLE CURL CURSE
DANCE DIG/DUG DIP DRAIN DRAW/DREW DRESS DRINK/DRANK DRIVE/DROVE DROP DROWN DRUM DRY EAT/ATE END
ENTER ESCAPE FAIL FARM FIGHT/FOUGHT FILL FINISH FISH FIT FLAP FLASH FLEE/FLED FLOAT FLOOD FLY/FLEW
FOLD FOLLOW FORGET/FORGOT FORM FREEZE/FROZE FRY GAIN GATHER GRAZE GRIND/GROUND GROW/GREW GUESS
HANG/HUNG HATCH HEAL HEAR/HEARD HEAT HELP HIDE/HID HUM HUNT HURRY HURT/HURT JOIN JUMP KICK KISS
KNIT KNOCK KNOW/KNEW LAND LAP LEAD/LED LEARN LEAVE/LEFT LOSE/LOST MARRY MATCH MEET/MET MELT MISS
MIX MOUNT MOURN MOVE MOW NOTE OBEY OPEN ORDER PACK PAINT PARK PART PASS PAY/PAID PEEL PICK PINCH
PITCH PLAN PLAY PLOW POINT POKE POP POUND POUR PREACH PRESS PRINT PRY PULL PUSH RACE RANGE RAP
REACH READ/READ REEL REMEMBER REST RETURN RHYME RIDE/RODE RING/RANG RIP ROAST ROCK ROLL ROW RULE
RUN/RAN RUSH SAIL SCATTER SCORE SCRATCH SEARCH SEE/SAW SELL/SOLD SERVE SETTLE SEW SHAKE/SHOOK SHARE
SHATTER SHAVE SHIFT SHOOT/SHOT SHOW SHRINK/SHRANK SHUT/SHUT SIGN SING/SANG SINK/SANK SIP SKIP
SLAY/SLEW SLIDE/SLID SLOW SMASH SMELL SMOKE SNAP SOAK SPARK SPEAK/SPOKE SPELL SPILL SPIN/SPUN
SPIT/SPAT SPLASH SPLAY SPLIT/SPLIT SPOIL SPRAY SPREAD/SPREAD SPY STALK STAMP START STARVE
STEAL/STOLE STEAM STEER STEW STICK/STUCK STING/STUNG STIR STOP STRAIN STRETCH STRIKE/STRUCK STUDY
SWALLOW SWEAR/SWORE SWEEP/SWEPT SWELL SWIG SWING/SWUNG SWITCH TASTE TEACH/TAUGHT TEAR/TORE THAW
TILT TIP TIRE TOSS TOUCH TOUR TRADE TRAIL TRAIN TRY TUG TUNE TURN TWIST VISIT WAG WAKE/WOKE WALK
WARM WARN WASH WASTE WATCH WAVE WEAVE/WOVE WED/WED WHISPER WHISTLE WIN/WON WIND/WOUND WORRY
WRITE/WROTE YIELD
