level,part,description,quantity,unit,from,to,phantom
0,GX-200,Video gastroscope,1,ea,GX-1000,,
1,BODY-10,Control body,1,ea,,,
2,KIT-ANG,Angulation kit,2,ea,,,yes
3,WIRE-05,"Pull wire, 0.5 mm",2.35,m,,GX-1499,
3,WIRE-05,"Pull wire, 0.5 mm",2 1/3,m,GX-1500,,
3,SCR-M1,Screw M1 x 3,2,ea,,,
2,SEAL-7,O-ring,2,ea,,GX-1499,
1,TIP-30,Distal tip,1,ea,,,
2,LENS-140,Objective lens,1,ea,,,
2,GUIDE-2,Light guide,2,ea,,GX-1999,
3,FIBER-1,Fiber bundle,1.6,m,,,
3,SCR-M1,Screw M1 x 3,1,ea,,,
2,LED-4,LED module,2,ea,GX-2000,,
3,SCR-M1,Screw M1 x 3,2,ea,,,
1,PLUG-20,Connector,1,ea,,,
2,SEAL-7,O-ring,2,ea,GX-1500,,
