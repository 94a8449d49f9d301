ACHE AGREE AMBLE APPEAR ARRIVE BARK BASK BEAM BELONG BLAZE BLEAT BLEED/BLED BLINK BLOOM BLOSSOM
BLUSH BOAST BOW BRAG BRAY CAMP CARE CAW CHAT CHATTER CHIME CHIRP CLING/CLUNG COME/CAME COO COPE
COUGH COWER CRACKLE CRAWL CREAK CREEP/CREPT CRY DART DAWN DIE DINE DIVE DOZE DREAM DRIFT DRIP DRONE
DROOP EBB ERR FADE FALL/FELL FARE FAST FEAST FLICKER FLOW FLOWER FLUTTER FROWN FUME GASP GAZE GLARE
GLEAM GLIDE GLIMMER GLINT GLISTEN GLITTER GLOAT GLOW GLOWER GO/WENT GRIN GROAN GROWL GRUMBLE HAIL
HAPPEN HIKE HOBBLE HOOT HOP HOPE HOVER HOWL ITCH JOKE KNEEL/KNELT LAG LAST LAUGH LEAK LEAN LEAP LIE
LIE/LAY LIMP LINGER LISTEN LIVE LOOK LOOM LURK MARCH MATTER MOAN MOO MOPE MUSE NAP NEST NOD PANT
PATTER PAUSE PEAL PEEK PEEP PEER PINE PLEAD POSE POUNCE POUT PRANCE PRATE PRAY PROWL PURR QUAKE
RAGE RAIN RAMBLE RANT RAVE REIGN RELY REMAIN RISE/ROSE ROAM ROAR ROOST ROT ROVE RUMBLE RUST SAG
SCOWL SCREAM SEEP SHIMMER SHINE/SHONE SHIVER SHOUT SIGH SIN SIT/SAT SKATE SKI SLAM SLEEP/SLEPT SLIP
SLOPE SLUMBER SLUMP SMILE SNEAK SNEER SNEEZE SNORE SNOW SOAR SOB SPAR SPARKLE SPRING/SPRANG SPRINT
SPROUT STAND/STOOD STAR STARE STAY STEP STOOP STRAY STREAM STRIDE/STRODE STROLL STUMBLE SULK SWARM
SWAY SWEAT SWIM/SWAM SWOOP TALK TEAM TEEM THINK/THOUGHT THRIVE THUNDER TICK TINGLE TOIL TOWER
TRAVEL TREAD/TROD TREMBLE TRICKLE TRIP TUMBLE TWINKLE TWITCH VANISH WADE WAIL WAIT WALLOW WANDER
WANE WAVER WEEP/WEPT WHINE WILT WINCE WINK WISH WONDER WORK YAWN YEARN YELL
