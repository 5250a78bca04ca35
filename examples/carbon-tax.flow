# A Lincoln-Douglas round on a carbon tax.
order: ld

1AC.1: A carbon tax cuts emissions
1AC.2: Its revenue funds rebates
1AC.3: Cleaner air saves lives

1NC.1 >1AC.1-2: Industry just moves abroad
1NC.2: Energy prices hurt the poor

1AR.1 >1NC.1: A border fee stops the flight
1AR.2 ^1AC.1: Extend emissions
1AR.3 ^1AC.3: Extend clean air

2NR.1 ^1NC.1: Industry still moves abroad
2NR.2 >1AR.3: The air study is flawed

2AR.1 ^1AR.1: The border fee answers that
