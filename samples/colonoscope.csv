level,part,description,quantity,unit,from,to,phantom,whole
0,CF-9,Colonoscope,,ea,CF1000,,,
1,INS-1,Insertion tube,1,ea,,,,yes
2,CCD-1,CCD camera,1,ea,,CF1999,,yes
3,LENS-1,Lens,1,ea,,,,
3,SCR-1,Screw,2,ea,,,,
2,HEAD-2,Camera head,1,ea,CF2000,,,no
3,CMOS-2,CMOS camera,1,ea,,,,yes
4,PCB-2,Sensor board,1,ea,,,,yes
5,SENS-2,Sensor,1,ea,,,,
5,CAP-1,Capacitor,6,ea,,,,
4,LENS-1,Lens,1,ea,,,,
4,COAX-1,Coax,1.8,m,,,,
3,KIT,Fixing kit,1,ea,,,y,
4,SCR-1,Screw,3,ea,,,,
4,COAX-1,Coax,0.2,m,,,,
