// The scene as the page first shows it.
import ./land { ground }
import ./sponge { Sponge }
import ./vector { xy }
import ./world { World }

pub fn world() -> World {
  World([
    Sponge(:medium, xy(480.0, 300.0)),
    Sponge(:fine, xy(812.0, ground - 33.0)),
    Sponge(:coarse, xy(928.0, ground - 33.0)),
    Sponge(:medium, xy(868.0, ground - 99.0)),
    Sponge(:coarse, xy(860.0, ground - 165.0)),
  ])
}
