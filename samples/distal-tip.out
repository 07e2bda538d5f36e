CHANGE   PART          BEFORE  AFTER   NET  MOVED  UNIT  DESCRIPTION
added    LED-4              0      2    +2         ea    LED module
           in TIP-30        0      2
removed  FIBER-1          3.2      0  -3.2         m     Fiber bundle
           in GUIDE-2     3.2      0
removed  GUIDE-2            2      0    -2         ea    Light guide
           in TIP-30        2      0
changed  SCR-M1             2      4    +2      2  ea    Screw M1 x 3
           in GUIDE-2       2      0
           in LED-4         0      4

1 added, 2 removed, 1 changed, 0 moved
