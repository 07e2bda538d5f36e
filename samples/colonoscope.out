ACTION    PART    QUANTITY  NET  INSIDE  UNIT  DESCRIPTION
buy       CMOS-2         1    1       0  ea    CMOS camera
buy       COAX-1       0.2    2     1.8  m     Coax
buy       SCR-1          1    1       0  ea    Screw
build     HEAD-2         1    1       0  ea    Camera head
included  CAP-1          0    6       6  ea    Capacitor
included  PCB-2          0    1       1  ea    Sensor board
included  SENS-2         0    1       1  ea    Sensor

3 to buy, 1 to build, 3 included
