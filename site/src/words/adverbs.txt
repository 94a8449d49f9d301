AGAIN ALONE ALOUD APART AROUND ASHORE ASIDE AWAY BACK BADLY BARELY BELOW BOLDLY BRAVELY BRIGHTLY
CALMLY CLEARLY CLOSELY COLDLY DAILY DEARLY DEEPLY DIMLY DOWN EARLY EASILY EAST FAR FAST FIRST
FONDLY FOREVER FREELY GAILY GENTLY GLADLY HARD HERE HIGH HOME IDLY INDOORS INSIDE KINDLY LAST LATE
LATELY LATER LAZILY LIGHTLY LONG LOUDLY LOW MADLY MEEKLY MERRILY NEAR NEARBY NEATLY NICELY NIGHTLY
NORTH NOW ODDLY OFF OFTEN ONCE OPENLY OUT OUTSIDE PLAINLY PROUDLY QUICKLY QUIETLY RARELY RIGHTLY
RUDELY SADLY SAFELY SHARPLY SHYLY SILENTLY SLIGHTLY SLOWLY SLYLY SOFTLY SOMETIMES SOON SOUTH
STERNLY STILL STRANGELY SWEETLY SWIFTLY THEN THERE TIGHTLY TODAY TOGETHER TONIGHT TOO TWICE UP
WARMLY WEAKLY WELL WEST WILDLY WISELY YEARLY
