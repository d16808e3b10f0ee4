// Rounds a balance point for the key. That's only for show, since nothing is decided from it.
import ./balance { Load }

type Hundredths = Decimal(2)

// Returns the load's balance point, to two places.
pub fn balance_point(load: Load) -> Text {
  require load.weight > 0
  claim Hundredths.read(result) is some(shown) and is_nearest(shown.units, load)
  claim Hundredths.read(result) is some(shown)
    and is_on_its_side(shown.units, load, load.left)
    and is_on_its_side(shown.units, load, load.right)

  Hundredths.units((200 * load.moment + load.weight).floor_div(2 * load.weight)).text()
}

// It's within half a hundredth of moment / weight, and a half rounds up.
spec fn is_nearest(hundredths: Int, load: Load) -> Bool {
  -load.weight < 2 * (hundredths * load.weight - 100 * load.moment) <= load.weight
}

// A point that's a tenth of a step from an edge isn't rounded onto that edge, or across it.
spec fn is_on_its_side(hundredths: Int, load: Load, edge_at: Int) -> Bool {
  torque = load.moment - edge_at * load.weight
  10 * torque.abs() < load.weight or (hundredths - 100 * edge_at).sign() == torque.sign()
}
