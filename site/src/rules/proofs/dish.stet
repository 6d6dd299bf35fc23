// The steps behind the claims in dish.stet.
part of dish

// While it's upright it's still catching up, so every tick throws it back with its whole grip.
proof fn leans_back(path: [Dish], yank: Yank, start: Size, ticks: Size) {
  require ticks < path.size and path[0].velocity == zero and path[0].tilt == untilted
  require is_dragged(path, yank, start, ticks)
  claim if path[ticks].is_upright() {
    path[ticks].kind == path[0].kind
      and is_closer(path[ticks].velocity, zero, yank.velocity)
      and path[ticks].tilt == after_drag(path[0].kind.build(), ticks)
  }

  if ticks > 0 and path[ticks].is_upright() {
    leans_back(path, yank, start, ticks - 1)
    earlier = path[ticks - 1]
    prove earlier.is_upright() and is_catching_up(earlier, yank)
    prove earlier.stands_on(yank, start + (ticks - 1))
    build = path[0].kind.build()
    prove earlier.tilt == after_drag(build, ticks - 1)
    prove path[ticks].tilt == earlier.tilt.rocked(build, -build.grip)
    prove earlier.tilt.rocked(build, -build.grip) returns _
    prove after_drag(build, ticks) == earlier.tilt.rocked(build, -build.grip)
  }
}
