// A form that follows a bar through each planned cut on the shop's lathe.
import ./drawing/metal { Paints }
import ./planner/planner { Planner }

view Page() {
  <Paints/>
  <Planner/>
}
