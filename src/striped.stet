// Frames cloth that has stripes, whether they're plain or carry a print. It first measures the
// stripes as a `Ground`, then decides which `Design` the cloth has, and then frames that.

part of search

// Lifting a print off stripes loses a margin as wide as the shift that lifts it, and the trough of
// straight stripes runs right through the scan. So that shift is kept to this part of the picture's
// shorter side, which leaves enough to show the print twice and still moves a motif off its place.
const lifting_shifts_per_side = 24.0

// Next to nothing is printed on stripes whose print mismatches by under this share of the
// tolerance.
const bare_share = 0.25

// What stripes do along their length.
type Course =
  // They fit at every shift in this direction.
  | straight(Vector)
  // They fit once each part may slip sideways, and that's how the swatch lay.
  | wavering
  // They fit once each part may slip sideways, and the scan shows a printed wave of this step.
  | wavy(Fit)
  // They don't fit even then, so something is printed on them.
  | broken

// What's known of the stripes before any print on them is looked for.
type Ground {
  trough: Trough,
  course: Course,
  // The dips on a line of shifts across the stripes, nearest first, and the first that clearly
  // fits.
  dips: List<Fit>,
  across: Fit?,
  // The mismatch along the stripes that no waver explains, which is that of what's printed on them.
  print_mismatch: F64,
}

// The kinds of striped cloth. The first three are plain, or have a print that's within the
// tolerance. The others hold the steps of the whole print.
type Design =
  | straight_stripes(Vector)
  | wavering_stripes
  | wavy_stripes(Fit)
  // Motifs that are far enough apart for each step to have its own dip, once they're stressed.
  | motifs(List<Fit>)
  // Spots so close together that their steps had to be found by following valleys.
  | rows_of_spots(List<Fit>)
  // Bands across the stripes. Each step is somewhere in a trough, and has yet to be placed.
  | bands(List<Fit>)

spec fn Ground.is_within(self, tolerance: F64) -> Bool {
  (if @across is some(fit) { is_within(fit.mismatch, tolerance) })
    and if @course is :wavy(wave) { is_within(wave.mismatch, tolerance) }
}

spec fn Design.is_within(self, tolerance: F64) -> Bool {
  match self {
    :straight_stripes(_) | :wavering_stripes => true
    :wavy_stripes(wave) => is_within(wave.mismatch, tolerance)
    :motifs(fits) | :rows_of_spots(fits) | :bands(fits) => all_within(fits, tolerance)
  }
}

// `straight` is the stripes' direction, if they fit all along it.
fn Search.on_stripes(self, trough: Trough, straight: Vector?) -> Frame? {
  claim if result is some(frame) { is_within(frame.mismatch, @tolerance) }

  ground = @ground_of(trough, straight)
  match @design_on(ground) {
    :straight_stripes(direction) => @straight_stripes(direction, @step_across(ground))
    :wavering_stripes => {
      Frame.of_wavering_stripes(trough.direction, @in_scan(try @step_across(ground)), @extent)
    }

    :wavy_stripes(wave) => @wavy_stripes(wave, @step_across(ground))
    :motifs(fits) | :rows_of_spots(fits) => @frame(fits)
    :bands(fits) => @frame(bands.placed(@mismatches, fits, ground.print_mismatch))
  }
}

fn Search.ground_of(self, trough: Trough, straight: Vector?) -> Ground {
  claim result.is_within(@tolerance)

  crossing = straight.map(direction => stripes.side_across(direction)) else trough.sideways()
  dips = fitting.dips_toward(@mismatches, crossing, ground_level(@tolerance))
  across = fitting.first_clear_fit(@mismatches, dips, @tolerance)
  period = dips.first()?.step.length() else trough.rough_period()
  print_mismatch = wavering.unexplained_mismatch(@picture, @mismatches, trough, period)
  Ground { trough, course: @course(straight, print_mismatch), dips, across, print_mismatch }
}

fn Search.course(self, straight: Vector?, print_mismatch: F64) -> Course {
  claim if result is :wavy(wave) { is_within(wave.mismatch, @tolerance) }

  if straight is some(direction) { return :straight(direction) }
  if not (print_mismatch <= @tolerance) { return :broken }
  wave = wavering.printed_wave(@mismatches, @dots_per_inch, @tolerance) else return :wavering
  :wavy(wave)
}

// A print is looked for unless the stripes fit both ways. Without one, they go by their course.
fn Search.design_on(self, ground: Ground) -> Design {
  proved require ground.is_within(@tolerance)
  claim result.is_within(@tolerance)

  is_plain = ground.fits_along(@tolerance) and ground.fits_across()
  if not is_plain and @print_on(ground) is some(design) { return design }
  match ground.course {
    :straight(direction) => :straight_stripes(direction)
    :wavering => :wavering_stripes
    :wavy(wave) => :wavy_stripes(wave)
    // Only faint bands are left. They barely rise above the tolerance, so a lenient rim would join
    // each dip to the next.
    :broken => :bands(fitting.fitting_steps(@mismatches, @tolerance, rim: @tolerance))
  }
}

fn Ground.fits_along(self, tolerance: F64) -> Bool {
  match @course {
    :straight(_) | :wavering => true
    // Unless next to nothing is printed on them, what looks like a wave may be a motif's step.
    :wavy(_) => @print_mismatch < bare_share * tolerance
    :broken => false
  }
}

// Returns whether a step across the stripes fits, and is their own. It may be the motif's if a
// shorter dip is no worse than the motif could make it. A tall motif does more across the stripes
// than along them, and a step that carries the motif is trusted the least.
fn Ground.fits_across(self) -> Bool {
  across = @across else return false
  worst = @print_mismatch * (if across.mismatch < @print_mismatch / 2.0 { 4.0 } else { 2.0 })
  shorter = @dips.filter(dip => dip.step.length() < 0.9 * across.step.length())
  shorter.all(dip => dip.mismatch > worst)
}

// Returns what's printed on the stripes, if it can be lifted off them or followed along them.
fn Search.print_on(self, ground: Ground) -> Design? {
  claim if result is some(design) { design.is_within(@tolerance) }

  stressed = @stressing_motif([@lifting_shift(ground.trough)]) else return @soft_print_on(ground)
  valleys = @valleys(ground)
  spot_steps = valleys.steps(ground.dips, ground.print_mismatch, stressed)
  fits = @stressed_fits(stressed)

  // Stressing may not part the dips of spots that are close together, or may add some between.
  if spot_steps.first() is some(pitch) and not rows.have_pitch(fits, pitch.step) {
    return Design.rows_of_spots(spot_steps)
  }

  // Bands leave a step from each stripe to the next. Any other motif pins its own steps down.
  crosses_every_stripe = ground.print_mismatch > @tolerance
    and ground.across is not none
    and valleys.carries(ground.dips[0].step, stressed)
  if crosses_every_stripe { Design.bands(fits) } else { Design.motifs(fits) }
}

// A print that can't be lifted off may still make dips in the valleys. If it spoils the stripes
// along themselves, it's taken for soft bands.
fn Search.soft_print_on(self, ground: Ground) -> Design? {
  claim if result is some(design) { design.is_within(@tolerance) }

  fits = @valleys(ground).steps(ground.dips, ground.print_mismatch, none)
  if fits.is_empty() { return none }
  if ground.fits_along(@tolerance) { Design.rows_of_spots(fits) } else { Design.bands(fits) }
}

// Any shift along stripes is a step of theirs, and a waver barely spoils a short one.
fn Search.lifting_shift(self, trough: Trough) -> Vector {
  longest = F64(min(@picture.width, @picture.height)) / lifting_shifts_per_side
  trough.direction.times(min(trough.length / 2.0, longest))
}

fn Search.valleys(self, ground: Ground) -> Valleys {
  Valleys { mismatches: @mismatches, trough: ground.trough, tolerance: @tolerance }
}

// If no step across the stripes clearly fits, the first that fits at all will do.
fn Search.step_across(self, ground: Ground) -> Fit? {
  proved require ground.is_within(@tolerance)
  claim if result is some(fit) { is_within(fit.mismatch, @tolerance) }

  ground.across else @first_fit(ground.dips)
}

// `across` is their step along the side of the scan that crosses them best. Slanted stripes have
// one along the other side too, which may be the only one that the scan shows twice.
fn Search.straight_stripes(self, direction: Vector, across: Fit?) -> Frame? {
  proved require if across is some(fit) { is_within(fit.mismatch, @tolerance) }
  claim if result is some(frame) { is_within(frame.mismatch, @tolerance) }

  var step = across
  if step is none and is_slanted(direction) {
    other_side = stripes.side_across(direction).transposed()
    step = @first_fit(fitting.dips_toward(@mismatches, other_side, @tolerance))
  }

  Frame.of_stripes(direction, @in_scan(try step), @extent)
}

fn Search.wavy_stripes(self, wave: Fit, across: Fit?) -> Frame? {
  proved require is_within(wave.mismatch, @tolerance)
  proved require if across is some(fit) { is_within(fit.mismatch, @tolerance) }
  claim if result is some(frame) { is_within(frame.mismatch, @tolerance) }

  step = across else return @frame(fitting.fitting_steps(@mismatches, @tolerance))
  @frame([step, wave])
}

fn Search.first_fit(self, dips: [Fit]) -> Fit? { dips.filter_map(dip => @follow(dip)).first() }
