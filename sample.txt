# A household to try out, and to copy for your own. README.md describes each kind of line.

person Maya
  reaches 40 cm to 130 cm
  lifts 2.5 kg
  opens door, drawer, lid, zip

room Bathroom
  place Counter: at 80 cm, set out here
    thing hand towel
  place Vanity: at 60 cm, closed by door
    supply baby wash: 400 ml, weighs 450 g
    thing washcloth: 2
    place Bottom shelf: at 15 cm
      thing rinsing jug
  place Mirror cabinet: at 155 cm, closed by door
    thing bath thermometer
    supply vitamin drops: 60 doses, closed by childproof cap
  place Wall hook: at 120 cm
    thing baby tub: weighs 3.2 kg

room Nursery
  place Changing table: at 75 cm, set out here
    thing changing mat
    place Basket
      supply nappies: 2
      supply wipes: 12
  place Dresser: at 70 cm, closed by drawer
    supply sleepsuit: 4
    thing muslin: 3
  place Wardrobe: at 100 cm, closed by door
    place Top shelf: at 180 cm
      supply nappies: 44
      supply wipes: 120
      thing hooded towel: 2
    place Middle shelf: at 110 cm
      place Blue box: closed by clips
        thing sun hat
        thing baby sling

room Kitchen
  place Table: at 72 cm, set out here
  place Low drawer: at 55 cm, closed by drawer
    thing bib: 3
    thing baby spoon: 2
  place Wall cupboard: at 160 cm, closed by door
    supply formula: 40 scoops, weighs 800 g
    supply clean bottle: 4
  place Fridge: at 100 cm, closed by door
    supply pear purée: 0
    supply apple purée: 1

room Living room
  place Sofa: at 50 cm, set out here
    thing blanket
  place Toy chest: at 45 cm, closed by lid
    thing rattle
    thing picture book: 5

room Basement: blocked by stairs
  place Storage rack
    thing play mat
    thing rain cover

activity Baby's bath: in Bathroom
  needs baby tub
  needs bath thermometer
  needs rinsing jug
  needs 20 ml of baby wash
  needs hooded towel or hand towel
  needs 1 nappies
  needs 1 sleepsuit

activity Nappy changes: in Nursery
  needs changing mat
  needs 3 nappies
  needs 10 wipes or 2 washcloth

activity Bottle feed: in Kitchen
  needs 1 clean bottle
  needs 6 scoops of formula
  needs 1 dose of vitamin drops
  needs bib or muslin

activity Afternoon snack: in Kitchen
  needs 2 pear purée or 2 apple purée
  needs baby spoon
  needs bib
  needs 4 wipes

activity Floor play: in Living room
  needs play mat or blanket
  needs rattle
  needs 2 picture book

activity Sitting outside: in Living room
  needs baby sling
  needs sun hat
  needs blanket
