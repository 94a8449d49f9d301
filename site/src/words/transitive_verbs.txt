ADD ADMIRE ADORE AID ALLOW ANGER APE ARM BAG BAN BANDY BAR BEAR/BORE BEAT/BEAT BEST BIND/BOUND
BLAME BLESS BLOCK BOARD BORE BORROW BOTHER BRAID BRAND BRAVE BRING/BROUGHT BRUSH BUG BURY
BUY/BOUGHT CANE CAP CARRY CART CAST/CAST CATCH/CAUGHT CHAIN CHARM CHASE CHILL CLAIM CLASP COAT COMB
COVER CRAFT CRAVE CROWN CRUSH CURE CUT/CUT DARE DENT DRAG DREAD DUST EARN EASE EDGE EYE FACE FAN
FEAR FEED/FED FEND FETCH FIND/FOUND FIX FLATTER FLAY FLING/FLUNG FORCE FORGE FREE FUND GET/GOT
GIVE/GAVE GRAB GRANT GRATE GREET GRIP GUARD GUIDE HAND HARM HATE HAUNT HEAP HEED HERD HIRE HIT/HIT
HOARD HOLD/HELD HOST HUG ICE KEEP/KEPT LACE LACK LASH LAY/LAID LEASE LEND/LENT LICK LIFT LIGHT/LIT
LIKE LINE LIST LOAD LOCK LOVE LOWER MAKE/MADE MARK MASK MEND MIND MOP NAME NEED NET OIL OWE OWN
PAIN PAN PARE PAT PET PIN PITY PLACE PLANE PLANT PLATE PLEASE PLOT PLUCK PLY POT PRAISE PRICE PRIZE
PUT/PUT RAID RAISE RAKE RAM RATE REAP RENT RID/RID RIG RIM ROB RUB RUIN SACK SAP SATE SAVE SAY/SAID
SCALD SCARE SCOLD SCRAPE SEAL SEAT SEEK/SOUGHT SEND/SENT SET/SET SHADE SHAPE SHED/SHED SHOVE SLAP
SLICE SLING/SLUNG SNARE SOLVE SORT SOW SPARE SPAY SPEAR SPEND/SPENT SPICE SPLICE SPOT STACK STAIN
STARTLE STASH STATE STOCK STORE STRAND STRANGLE STRAP STRING/STRUNG STRIP STROKE SUE SUIT TAKE/TOOK
TAME TAN TAP TAPE TAR TEASE TELL/TOLD TEND TEST THANK THROW/THREW TIE TOAST TOW TRACE TRACK TRAP
TREAT TRICK TRIM TRUST USE WANT WATER WEAR/WORE WEED WHET WHIP WING WRAP WRING/WRUNG
