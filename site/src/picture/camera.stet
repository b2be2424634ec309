// Fits the whole world into a canvas of any shape. Sky and rock fill whatever room is left.
import ../rules/grid { Vector, vector }

pub const world_width = F64(grid.width / grid.grains_per_pixel)
pub const world_height = F64(grid.height / grid.grains_per_pixel)

// `corner` and `size` are the part of the world that the canvas shows.
pub data Camera { corner: Vector, size: Vector, scale: F64 }

pub fn Camera.new(width: F64, height: F64) -> Camera {
  screen = vector(max(width, 1.0), max(height, 1.0))
  scale = min(screen.x / world_width, screen.y / world_height)
  size = screen / scale
  Camera { corner: (vector(world_width, world_height) - size) / 2.0, size, scale }
}

pub fn Camera.to_world(self, on_screen: Vector) -> Vector { @corner + on_screen / @scale }

expect Camera(1280.0, 800.0).to_world(vector(160.0, 10.0)) == vector(0.0, 10.0)
expect Camera(480.0, 600.0).to_world(vector(480.0, 500.0)) == vector(960.0, 800.0)
