Line    | Boot  | Hockey stick | Zigzag | Arch  | Diamond | Propeller
o o o o |    o  | o            | o o    |  o o  |  o      | o
        | o o o |  o o o       |    o o | o   o | o o     |  o o
        |       |              |        |       |  o      | o

Line      | Hat     | Boat  | Bowl    | Roof  | Horseshoe | Hourglass | Slingshot | Arrow
o o o o o |    o    | o o o | o     o |   o   |  o o      | o o       | o         |    o
          | o o o o |  o o  |  o o o  |  o o  | o         |  o        |  o o o    | o o o
          |         |       |         | o   o |  o o      | o o       | o         |    o

Stairs  | Crescent
o o     | o
   o    |  o
    o o |   o
        |  o
        | o

Line        | Bench   | Raft   | Lightning  | Inchworm  | Canoe     | Triangle | Cup
o o o o o o | o o o o | o o o  | o o o      |    o o    | o       o |   o      | o     o
            |  o   o  |  o o o |      o o o | o o   o o |  o o o o  |  o o     |  o   o
            |         |        |            |           |           | o o o    |   o o

Arrow   | Ring  | Wishbone | Butterfly | Slingshot | Spinning top | Stairs
     o  |  o o  | o o      | o   o     | o         |    o         | o o
o o o o | o   o |    o o   |  o o      |  o o o o  | o o o o      |    o o
     o  |  o o  | o o      | o   o     | o         |    o         |       o o

Line          | Bench     | Hat       | Boat    | Bridge      | Crown     | Canoe       | Anvil
o o o o o o o | o o o o o |    o o    | o o o o |    o o o    | o   o   o | o         o | o o o o
              |  o     o  | o o o o o |  o o o  | o o     o o |  o o o o  |  o o o o o  |    o
              |           |           |         |             |           |             |   o o

Tulip   | Bowl      | Mountain  | Horseshoe | Magnet | Cat   | Spool | Flower | Fish
o     o | o       o |     o     |  o o o    |  o o o | o   o | o o o |  o o   | o   o
 o o o  |  o     o  |    o o    | o     o   | o      |  o o  |  o    | o o o  |  o o o
  o o   |   o o o   | o o   o o |  o   o    |  o o o | o o o | o o o |  o o   | o   o

Arrow     | Lemon   | Bone    | Slingshot  | Wrench   | Roof    | Raindrop | Propeller
       o  |  o o    | o     o | o          | o o      |    o    |   o      | o
o o o o o | o   o o |  o o o  |  o o o o o |    o o o |   o o   |  o o     |  o
       o  |  o o    | o     o | o          | o o      |  o   o  | o   o    |   o o o
          |         |         |            |          | o     o |  o o     |  o
          |         |         |            |          |         |          | o

Line            | Raft     | Inchworm      | Mountain  | Basket  | Bowl        | Horseshoe
o o o o o o o o | o o o o  |      o o      |     o     | o o o o | o         o |  o o o o
                |  o o o o | o o o   o o o |    o o    |  o   o  |  o       o  | o       o
                |          |               | o o o o o |   o o   |   o o o o   |  o     o

Turtle  | Oval    | Spool | Wishbone | Lobster | Leaf    | Arrow       | Frying pan | Wrench
   o    |  o o o  | o o o | o o o    | o o   o |  o o    |          o  |  o o       | o o
o o o o | o     o |  o o  |      o o |    o o  | o o o o | o o o o o o | o   o o o  |    o o o o
 o o o  |  o o o  | o o o | o o o    | o o   o |  o o    |          o  |  o o       | o o

Bone      | Picnic table | Tent    | Cup       | Pear  | Tongs   | Medal | Rabbit  | Diamond
o       o |   o   o      |    o    | o       o |   o   |   o o   |  o o  | o     o |   o
 o o o o  |    o o       |   o o   |  o     o  |  o o  |  o   o  | o   o |  o   o  |  o o
o       o | o o   o o    |  o o o  |   o   o   | o o o | o     o |  o o  |   o o   | o   o
          |              | o     o |    o o    |  o o  |  o   o  | o   o |  o   o  |  o o
          |              |         |           |       |         |       |         |   o

Tower | Anchor  | Letter E
  o   |     o   |  o o
 o o  |      o  | o
  o   | o o o o |  o o
 o o  |      o  | o
o   o |     o   |  o o

Line              | Hat           | Boat      | Bridge          | Haystack | Twin peaks
o o o o o o o o o |      o o      | o o o o o |      o o o      |   o o    |   o   o
                  | o o o o o o o |  o o o o  | o o o     o o o |  o o o   |  o o o o
                  |               |           |                 | o o o o  | o   o   o

Canoe         | Magnet   | Spool   | Tuning fork | Seagull     | Lobster   | Lollipop
o           o |  o o o o | o o o o | o o o       |  o o   o o  | o o     o |  o o
 o         o  | o        |    o    |      o o o  | o   o o   o |    o o o  | o o o o o
  o o o o o   |  o o o o | o o o o | o o o       |      o      | o o     o |  o o

Arrow      | Frying pan  | Frog    | Bottle   | Triangle | Tulip     | Bowl        | Goblet
o       o  |  o o        | o o   o | o o o    |    o     | o       o | o         o | o o   o o
 o o o o o | o   o o o o |  o o o  |  o   o o |   o o    |  o     o  |  o       o  |    o o
o       o  |  o o        | o o   o | o o o    |  o   o   |   o o o   |   o     o   |     o
           |             |         |          | o o o o  |    o o    |    o o o    |    o o

Bell    | Horseshoe | Rabbit  | Antlers   | Roof      | Tongs   | Diamond | Sword   | Pliers
  o o   |   o o o   | o     o | o       o |     o     |    o    |   o     |    o    |   o o
 o   o  |  o     o  |  o   o  |  o     o  |    o o    |   o o   |  o o    |   o o   |    o
o     o | o       o |   o o   |   o o o   |   o   o   |  o   o  | o o o   |    o    |   o o
 o o o  |  o     o  |  o o o  |  o     o  |  o     o  | o     o |  o o    | o o o o |  o   o
        |           |         |           | o       o |  o   o  |   o     |    o    | o     o

Anchor    | Letter E | Propeller
      o   | o        | o
       o  |  o o o   |  o
o o o o o | o        |   o o o o o
       o  |  o o o   |  o
      o   | o        | o

Line                | Raft       | Crown         | Sombrero      | Basket    | Paper clip
o o o o o o o o o o | o o o o o  | o   o   o   o |       o       | o o o o o |  o o o o
                    |  o o o o o |  o o o o o o  |      o o      |  o     o  | o       o
                    |            |               | o o o o o o o |   o o o   |  o o o o

Wishbone   | Cushion | Paddle      | Tuning fork  | Fish      | Lollipop    | Frying pan
o o o o    |  o o o  |  o o o      | o o o        |  o o   o  |  o o        |  o o
       o o | o o o o | o     o o o |      o o o o | o   o o o | o o o o o o | o   o o o o o
o o o o    |  o o o  |  o o o      | o o o        |  o o   o  |  o o        |  o o

Bone          | Arrow        | Pufferfish | Lemon       | Triangle | Letter A  | Antlers
o           o | o         o  |  o o   o   |    o o o    |    o     |    o o    | o         o
 o o o o o o  |  o o o o o o | o o o o    | o o     o o |   o o    |   o   o   |  o       o
o           o | o         o  |  o o   o   |    o o o    |  o o o   |  o o o o  |   o o o o
              |              |            |             | o o o o  | o       o |    o   o

Spider      | Volcano       | Cauldron  | Horseshoe   | Cat     | Picnic table | Biplane
   o   o    |      o o      |   o   o   |   o o o o   | o     o |  o     o     |    o
    o o     |     o   o     |  o     o  |  o       o  |  o o o  |   o   o      | o o o o
 o o   o o  |    o     o    | o       o | o         o | o     o |  o o o o     |    o
o         o | o o       o o |  o o o o  |  o       o  |  o o o  | o       o    | o o o o

Tent      | Cup         | Squid   | Raindrop | Tongs     | Egg     | Figure eight | Anchor
    o     | o         o |    o    |    o     |    o o    |   o o   |  o o         |         o
   o o    |  o       o  |   o o   |   o o    |   o   o   |  o   o  | o   o        |          o
  o o o   |   o     o   |  o o o  |  o   o   |  o     o  | o     o |  o o         | o o o o o o
 o     o  |    o   o    | o     o | o     o  | o       o |  o   o  | o   o        |          o
o       o |     o o     |  o   o  |  o o o   |  o     o  |   o o   |  o o         |         o

Trident
    o o
       o
o o o o
       o
    o o
