# Added to polder.network, these keep its three farms under their limits in the dry summer.

#    name   place    high  low   minutes  target and L/s
rule shut   river    400   300   0        inlet 0
rule flush  harbour  3000  2400  360      outfall 4000
