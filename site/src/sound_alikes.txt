TO TOO TWO
FOR FOUR FORE
ONE WON
THREE TREE
FIVE NINE
SIX SICK
EIGHT ATE
THIRTEEN THIRTY
FOURTEEN FORTY
FIFTEEN FIFTY
SIXTEEN SIXTY
SEVENTEEN SEVENTY
EIGHTEEN EIGHTY
NINETEEN NINETY
THIRTEENTH THIRTIETH
MILLION BILLION
CAN CAN'T
WANT WON'T
NO KNOW
NONE NUN
ACCEPT EXCEPT
ACCESS EXCESS
AFFECT EFFECT
AID AIDE
AISLE ISLE I'LL
ALLOWED ALOUD
BAIL BALE
BAILS BALES
BARE BEAR
BEACH BEECH
BERTH BIRTH
BLEW BLUE
BOARD BORED
BRAKE BREAK
BRAKES BREAKS
BREACH BREECH
BUY BY BYE
CACHE CASH
CELL SELL
CEREAL SERIAL
CHECK CHEQUE
CHUTE SHOOT
CLOSE CLOTHES
COARSE COURSE
CREAK CREEK
CREWS CRUISE
DEAD DEAF
DIE DYE
DUAL DUEL
FAIR FARE
FIND FINED
FLEA FLEE
FLEW FLU FLUE
FLOUR FLOWER
FORTH FOURTH
GAIT GATE
HALL HAUL
HANGAR HANGER
HEAL HEEL HE'LL
HEAR HERE
HEARD HERD
HIGHER HIRE
HOLE WHOLE
HOUR OUR
HOURS OURS
HYPERGLYCEMIA HYPOGLYCEMIA
HYPERTENSION HYPOTENSION
HYPERTHERMIA HYPOTHERMIA
KNEW NEW
LEAD LED
LEADER LITER LITRE
LEADERS LITERS LITRES
LEAK LEEK
LEVEE LEVY
LOAN LONE
MAIL MALE
MAIZE MAZE
MEAT MEET
MEDAL METAL
MINER MINOR
MINERS MINORS
MISSED MIST
OAR ORE
PAIL PALE
PAIN PANE
PAIR PEAR
PAIRS PEARS
PASSED PAST
PATIENCE PATIENTS
PEACE PIECE
PEAK PEEK
PEER PIER
PLAIN PLANE
POLE POLL
POOR POUR
QUAY KEY
RAISE RAZE
RAISED RAZED
RIGHT WRITE
ROLE ROLL
ROOT ROUTE
SAIL SALE
SCENE SEEN
SEA SEE
SIGHT SITE CITE
SON SUN
STAIRS STARES
STAKES STEAKS
STATIONARY STATIONERY
STEAL STEEL
STRAIGHT STRAIT
SUITE SWEET
TENSE TENTS
THEIR THERE THEY'RE
THREW THROUGH
TIDE TIED
TOE TOW
TUESDAY THURSDAY
WAIST WASTE
WAIT WEIGHT
WAY WEIGH
WEAK WEEK
WEAR WHERE
WEATHER WHETHER
WE'LL WHEEL
WOOD WOULD
YOUR YOU'RE
