symbol,start,end,reason
ACME,39776250000318,40076481930227,LULD
DUNE,41493440019872,41793440019872,LULD
FERN,47700000000000,52200000000000,T1
ACME,49648204518930,49947310442187,LULD
CRYO,50715000000000,51015208114300,LULD
CRYO,51030208114300,51330771002518,LULD
ECHO,57475381220945,,LULD
