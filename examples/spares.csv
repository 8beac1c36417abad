kind,value,tolerance,label
resistor,4.75k,1%,drawer 3
resistor,4k7,10%,drawer 4
resistor,470,5%,drawer 2
capacitor,100nF,5%,blue tray
capacitor,0.1uF,-20/+80%,blue tray
capacitor,100nF,,loose
