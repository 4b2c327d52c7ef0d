// What `show` prints, as a command or as a line of a session.
import ./diagram
import ./euclid
import ./fraction { Fraction }
import ./home
import ./model { played }
import ./moves { Run, spelled }
import ./names { Names }
import ./notation
import ./options { Options }
import ./places { is_reached_by, walked }
import ./steps

// Describes the tangle that `tying` makes from untangled ropes, and how to undo it. It passes each
// line to `print`, and stops if that fails.
pub fn report<E>(tying: [Run], options: Options, names: Names, print: fn(Str) fails E) {
  claim if succeeds {
    diagram.draw.calls.size == 1 and steps.print_table.calls.size == 1
  }

  claim before diagram.draw(drawn, holders, named, size) {
    is_reached_by(spelled(tying), drawn, holders) and named == names and size == options.size
  }

  claim before steps.print_table(from, holders, listed, named, limit, _) {
    is_reached_by(spelled(tying), from, holders)
      and model.is_zero(played(from.ratio(), spelled(listed)))
      and named == names
      and limit == options.steps
  }

  // With --home, the table ends with the first person at the top left.
  claim before steps.print_table(_, holders, listed, _, _, _) {
    if options.home { home.is_home(walked(holders, spelled(listed))) }
  }

  // The usual moves come first, and only --home adds any.
  claim before steps.print_table(from, holders, listed, _, _, _) {
    usual = euclid.undoing_moves(from)
    if options.home {
      listed == usual + home.extra_moves(walked(holders, spelled(usual)))
    } else {
      listed == usual
    }
  }

  fraction = Fraction.tied_by(tying)
  standing = places.start.after(tying)
  undoing = if options.home {
    home.undoing_moves(fraction, standing)
  } else {
    euclid.undoing_moves(fraction)
  }

  print("Fraction: {fraction}")
  print("To tie:   {notation.describe_moves(tying)}")
  print("To undo:  {notation.describe_moves(undoing)}")
  print("")

  proof places.nobody_changes_ropes(spelled(tying))
  for line in diagram.draw(fraction, standing, names, options.size) { print(line) }

  print("")
  steps.print_table(fraction, standing, undoing, names, options.steps, print)
}
