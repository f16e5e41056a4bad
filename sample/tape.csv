# A made-up session, from 09:30 to 16:00. Times are nanoseconds since midnight.
instrument,ACME,Acme Industries
instrument,BOLT,Bolt Motors
instrument,CRYO,"Cryo Therapeutics, Inc."
instrument,DUNE,Dune Mining
instrument,ECHO,Echo Networks
instrument,FERN,Fernwood Paper
instrument,A,Aldergate Holdings
instrument,ACMB,Acme Bancorp
instrument,CAFE,Café Morel
instrument,MOTR,Northern Motor Works
band,34200000000000,ACME,95.00,105.00
band,34200000000000,BOLT,38.00,42.00
band,34200000000000,CRYO,7.60,8.40
band,34200000000000,DUNE,19.00,21.00
band,34200000000000,ECHO,57.00,63.00
band,34200000000000,FERN,28.50,31.50
band,34200000000000,A,142.50,157.50
band,34200000000000,ACMB,22.80,25.20
band,34200000000000,CAFE,11.40,12.60
band,34200000000000,MOTR,72.20,79.80
quote,34200041207113,ACME,99.99,100.01
quote,34200082414226,BOLT,39.99,40.01
quote,34200123621339,CRYO,7.99,8.01
quote,34200164828452,DUNE,19.99,20.01
quote,34200206035565,ECHO,59.99,60.01
quote,34200247242678,FERN,29.99,30.01
quote,34200288449791,A,149.99,150.01
quote,34200329656904,ACMB,23.99,24.01
quote,34200370864017,CAFE,11.99,12.01
quote,34200412071130,MOTR,75.99,76.01
quote,36847118203455,ACME,104.90,104.96
quote,36849530771020,ACME,105.00,105.04
quote,36853902114876,ACME,104.81,104.93
quote,38490500000000,BOLT,37.98,38.00
quote,38505499999999,BOLT,38.02,38.06
quote,39761250000318,ACME,105.00,105.10
quote,39769774120951,ACME,105.00,105.02
band,40076250000318,ACME,102.60,113.40
quote,40076481930227,ACME,107.95,108.05
quote,41478440019872,DUNE,18.97,19.00
quote,41489003871224,DUNE,19.03,19.08
quote,44405125000000,BOLT,37.95,38.00
quote,44420125000000,BOLT,38.01,38.05
quote,44720902311468,BOLT,38.60,38.66
quote,46724019283746,CRYO,8.31,8.33
quote,49632004518930,ACME,102.55,102.60
band,49947004518930,ACME,95.95,106.05
quote,49947310442187,ACME,100.96,101.04
band,50700000000000,CRYO,7.50,8.30
band,51015000000000,CRYO,8.55,9.45
quote,51015208114300,CRYO,9.45,
band,51330208114300,CRYO,9.50,10.50
quote,51330771002518,CRYO,9.98,10.02
quote,52200120558431,FERN,29.20,29.26
quote,54602660915004,ACME,101.40,101.43
quote,57460381220945,ECHO,63.00,63.05
end,57600000000000
