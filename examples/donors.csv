kind,marking,value,tolerance,voltage,label
resistor,4K7J,,,,donor A
resistor,yellow violet red gold,,,,banded
resistor,472J,4.7k,5%,,measured
capacitor,2A104J,,,,green film
capacitor,100uM 16V,,,,can
capacitor,107A,,20%,,pulled
