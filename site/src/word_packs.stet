// Lists for a host to start from.

pub table Pack | label: Str {
  household    | "Around the house"
  animals      | "Animals"
  outdoors     | "Outdoors"
  toolbar      | "Toolbar"
}

pub fn Pack.words(self) -> Str {
  match self {
    :household => household
    :animals => animals
    :outdoors => outdoors
    :toolbar => toolbar
  }
}

const household = """
  key, lamp, chair, mug, clock, scissors, candle, ladder
  bed, fork, bottle, hammer, sock, glasses, teapot, door
  broom, book, bathtub, shirt, comb, guitar, television, bucket
  """

const animals = """
  cat, fish, owl, snail, rabbit, snake, crab, duck
  spider, whale, giraffe, turtle, bat, elephant, frog, butterfly
  camel, octopus, penguin, pig, bee, swan, mouse, deer
  """

const outdoors = """
  tree, tent, anchor, rocket, cactus, bicycle, lighthouse, kite
  mountain, mushroom, bridge, sailboat, snowman, windmill, flower, cloud
  castle, train, campfire, moon, flag, balloon, fence, volcano
  """

const toolbar = """
  save, print, search, undo, delete, share, settings, download
  lock, mute, attach, crop, bookmark, refresh, filter, link
  calendar, battery, wifi, camera, mail, copy, microphone, notification
  """
