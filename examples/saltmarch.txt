# The measures of Saltmarch, as its three authors have given them.

# Distance
1 league = 3 to 3 1/2 mile      | Ann, The Salt Road, ch. 2
1 mile = 8 furlong              | Bo, Harrow Fair, p. 14
2 day's ride = 15 to 18 league  | Cy, The Courier, ch. 1
1 day's ride = 200 furlong      | Ann, The Salt Road, ch. 9

# Drink
1 tun = 6 barrel                | Bo, Harrow Fair, p. 31
1 barrel = 31.5 to 36 gallon    | Cy, The Courier, ch. 4

# Coin
1 crown = 5 shilling            | Ann, The Salt Road, ch. 3
1 shilling = 12 penny           | Bo, Harrow Fair, p. 8
2 crown = 125 penny             | Cy, The Courier, ch. 7
