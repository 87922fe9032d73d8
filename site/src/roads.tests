import ./rules/hats { Hats }
import ./rules/lanes { Lanes }

test "a lane keeps its stain when another is drawn, and bears the new one's load" {
  isle = Island()
  var drawn = Lanes(isle.neighbors)
  drawn.draw(isle.king, isle.king + 1)
  var surveyed = Roads(isle, Town(Hats(isle.population()), drawn, isle.king))
  surveyed.carry(Pair { a: isle.king + 1, b: isle.king }, rgb(0, 1, 0))

  drawn.draw(isle.king + 1, isle.king + 2)
  surveyed.resurvey(isle, Town(Hats(isle.population()), drawn, isle.king))
  expect surveyed.all.map(road => road.load) == [2, 1]
  expect surveyed.all[0].stain.color == rgb(0, 1, 0)
  expect surveyed.all[1].stain.glow == 1
  surveyed.fade(10)
  expect surveyed.all.all(road => road.stain.glow < 0.01)
}
