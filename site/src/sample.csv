Name,Dune,Emma,Gone Girl,Beloved,The Hobbit,Jane Eyre,The Dry,Pachinko,The Martian,Middlemarch,Rebecca,The Road,Piranesi,Normal People,In Cold Blood,Circe
Ada,2,5,2,4,3,5,,4,2,5,5,2,4,3,,4
Bea,2,2,5,,2,3,5,3,4,1,5,3,2,,5,3
Dot,,3,5,2,2,,5,3,3,1,4,,1,3,4,2
Femi,3,2,3,5,,3,2,5,2,,3,5,4,5,4,4
Hugo,1,5,,3,4,5,2,4,,5,4,1,3,2,2,
Ines,2,4,2,4,,5,3,,1,5,5,1,4,3,2,5
Kenji,5,1,3,,5,2,3,3,5,,,4,5,1,3,4
Leo,3,1,4,2,,2,5,,4,2,4,4,2,2,5,
Maya,2,3,3,5,2,4,,5,1,4,3,5,4,5,,4
Noor,,3,2,5,1,3,2,4,1,3,,4,5,4,4,5
Omar,5,2,3,2,5,,3,3,5,2,2,4,4,1,,4
Ravi,5,,4,2,4,1,,2,5,1,3,5,3,,3,3
Tess,4,2,,3,5,3,2,,4,2,3,3,5,2,2,5
Wren,,5,1,3,5,4,2,3,3,4,4,,5,,1,5
