// The buyers, and what each of them wants.
import ./color { Pigment }
import ./landscape { Landscape, Target }
import ./scenery

pub table Order | title: Str    | buyer: Str {
  lake          | "Sunset Lake" | "Ines, who runs the ferry"
}

pub table request(order: Order) -> Str {
  :lake => "The last crossing of the day, when the sun lies down on the water."
}

// The trays are filled from these. A pigment that's listed twice comes up twice as often.
pub table stock(order: Order) -> List<Pigment> {
  :lake => [:rose, :rose, :rose, :amber, :lemon, :plum, :plum, :teal, :teal, :ink, :ink]
}

pub fn Order.landscape(self) -> Landscape {
  match self {
    :lake => scenery.sunset_lake()
  }
}

const targets: List<Target> = Order.all.map(order => landscape.target_of(order.landscape()))

pub fn Order.target(self) -> read Target { targets[Int(self)] }
