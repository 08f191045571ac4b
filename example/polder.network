# A made-up polder, which is fed from a river and flushed toward the sea.
#
#   river ==inlet==> gouda --north-- bulbfields --dune-- harbour <==lock== sea
#                      |                 |                  |
#                    south             cross                +==outfall==> sea
#                      |                 |
#                   boskoop ---west--- meadows ---ring--- lake

#     name   mg/L
water river  150
water lake   250
water sea    30000

junction gouda
junction boskoop
junction bulbfields
junction meadows
junction harbour

#     name     from        to          m³       mg/L  resistance
pump  inlet    river       gouda       200000   150
pump  lock     sea         harbour     5000     30000
pump  outfall  harbour     sea         20000    900
canal north    gouda       bulbfields  1800000  180   2
canal south    gouda       boskoop     600000   180   1
canal west     boskoop     meadows     900000   180   2
canal cross    meadows     bulbfields  400000   180   3
canal dune     bulbfields  harbour     1200000  200   2
canal ring     meadows     lake        700000   250   4

#      name   junction    limit in mg/L
intake trees  boskoop     400
intake bulbs  bulbfields
intake grass  meadows     2000
