// The buyers, and what each of them wants.
import ./color { Pigment }
import ./landscape { Landscape, Target }
import ./scenery

pub table Order | title: Str        | buyer: Str {
  lake          | "Sunset Lake"     | "Ines, who runs the ferry"
  poppies       | "Poppy Field"     | "Tomas, the beekeeper"
  mesa          | "Red Mesa"        | "Dolores, who drives the mail"
  lighthouse    | "The Lighthouse"  | "Captain Okafor, retired"
  cherry        | "Cherry Peak"     | "Mrs. Hayashi, of the teahouse"
  aurora        | "Northern Lights" | "Aslak, the night baker"
}

pub table request(order: Order) -> Str {
  :lake       => "The last crossing of the day, when the sun lies down on the water."
  :poppies    => "June, as my bees see it. I want something to look at in January."
  :mesa       => "Mile ninety of my route. I've never once had time to stop there."
  :lighthouse => "For forty years, that light meant that I was nearly home."
  :cherry     => "The blossom lasts a week. I'd like this one to last longer."
  :aurora     => "Nobody believes what I see on my way to work. Show them."
}

// The trays are filled from these. A pigment that's listed twice comes up twice as often.
pub table stock(order: Order) -> List<Pigment> {
  :lake       => [:rose, :rose, :rose, :amber, :lemon, :plum, :plum, :teal, :teal, :ink, :ink]
  :poppies    => [:sky, :sky, :sky, :snow, :fern, :lemon, :lemon, :pine, :poppy, :poppy, :poppy]
  :mesa       => [:teal, :teal, :teal, :lemon, :lemon, :plum, :poppy, :poppy, :amber, :amber, :pine]
  :lighthouse => [:cobalt, :cobalt, :sky, :sky, :lemon, :lemon, :teal, :teal, :snow, :poppy, :ink]
  :cherry     => [:sky, :sky, :snow, :poppy, :cobalt, :cobalt, :fern, :fern, :ink, :rose, :rose]
  :aurora     => [:ink, :ink, :ink, :plum, :teal, :fern, :fern, :cobalt, :cobalt, :snow, :snow]
}

// Each color that an order's trays can hold, once.
pub fn pigments(order: Order) -> List<Pigment> {
  Pigment.all.filter(pigment => stock(order).has(pigment))
}

pub fn Order.landscape(self) -> Landscape {
  match self {
    :lake => scenery.sunset_lake()
    :poppies => scenery.poppy_field()
    :mesa => scenery.red_mesa()
    :lighthouse => scenery.lighthouse()
    :cherry => scenery.cherry_peak()
    :aurora => scenery.northern_lights()
  }
}

const targets: List<Target> = Order.all.map(order => landscape.target_of(order.landscape()))

pub fn Order.target(self) -> read Target { targets[Int(self)] }

pub fn Order.next(self) -> Order { Order.all[(Int(self) + 1) % Order.all.size] }
