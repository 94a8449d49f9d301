ADD ADMIRE ADORE AID ALLOW ANGER ARM BAN BAR BEAR/BORE BEAT/BEAT BIND/BOUND BLAME BLESS BLOCK BOARD
BORE BORROW BOTHER BRAND BRAVE BRING/BROUGHT BRUSH BURY BUY/BOUGHT CARRY CAST/CAST CATCH/CAUGHT
CHAIN CHARM CHASE CHILL CLAIM CLASP COAT COMB COVER CRAFT CRAVE CROWN CRUSH CURE CUT/CUT DARE DENT
DRAG DREAD DUST EARN EASE EDGE EYE FACE FAN FEAR FEED/FED FETCH FIND/FOUND FIX FLATTER FLAY
FLING/FLUNG FORCE FORGE FREE FUND GET/GOT GIVE/GAVE GRAB GRANT GRATE GREET GRIP GUARD GUIDE HAND
HARM HATE HAUNT HEAP HEED HERD HIRE HIT/HIT HOARD HOLD/HELD HOST HUG ICE KEEP/KEPT LACE LACK LASH
LAY/LAID LEASE LEND/LENT LICK LIFT LIGHT/LIT LIKE LINE LIST LOAD LOCK LOVE LOWER MAKE/MADE MARK
MASK MEND MIND MOP NAME NEED NET OIL OWE OWN PAT PET PIN PITY PLACE PLANT PLEASE PLOT PLUCK PLY
PRAISE PRICE PRIZE PUT/PUT RAID RAISE RAKE RATE REAP RENT RID/RID RIG ROB RUB RUIN SAVE SAY/SAID
SCALD SCARE SCOLD SCRAPE SEAL SEAT SEEK/SOUGHT SEND/SENT SET/SET SHADE SHAPE SHED/SHED SHOVE SLAP
SLAY/SLEW SLICE SNARE SOLVE SORT SOW SPARE SPEAR SPEND/SPENT SPICE SPLICE SPOT STACK STAIN STARTLE
STORE STRAND STRANGLE STRAP STRIP STROKE SUE SUIT TAKE/TOOK TAME TAN TAP TAPE TEASE TELL/TOLD TEND
TEST THANK THROW/THREW TIE TOAST TOW TRACE TRACK TRAP TREAT TRICK TRIM TRUST USE WANT WEAR/WORE
WEED WHIP WRAP WRING/WRUNG
