// The pianos that the town has ordered, and the street that each has to go up.
import ./drawn_layouts
import ./layouts { Layout }
import ./neighbors { Errand }
import ./piano { Pose, Shape }
import ./streets { Street }

pub type Kilos = Int where 0 <= it <= 1000

pub table Order | instrument: Str  | customer: Str       | address: Str       | shape: Shape | weight: Kilos {
  baker         | "upright"        | "the baker"         | "Cobblers' Lane"   | :short       | 180
  doctor        | "pianola"        | "the doctor"        | "Laundry Steps"    | :short       | 240
  priest        | "upright"        | "the priest"        | "Crooked Alley"    | :short       | 180
  mayor         | "concert grand"  | "the mayor"         | "Fountain Square"  | :long        | 360
  tailor        | "spinet"         | "the tailor"        | "Thimble Steps"    | :short       | 180
  grocer        | "cottage piano"  | "the grocer"        | "Apple Wynd"       | :short       | 180
  butcher       | "upright"        | "the butcher"       | "Mutton Lane"      | :short       | 210
  florist       | "fortepiano"     | "the florist"       | "Violet Hill"      | :long        | 200
  cooper        | "spinet"         | "the cooper"        | "Barrel Alley"     | :short       | 190
  barber        | "upright"        | "the barber"        | "Razor Row"        | :short       | 220
  potter        | "spinet"         | "the potter"        | "Kiln Fork"        | :short       | 190
  weaver        | "upright"        | "the weaver"        | "Shuttle Steps"    | :short       | 220
  miller        | "fortepiano"     | "the miller"        | "Mill Rise"        | :long        | 200
  glazier       | "cottage piano"  | "the glazier"       | "Lantern Bend"     | :short       | 200
  saddler       | "upright"        | "the saddler"       | "Stirrup Turn"     | :short       | 210
  chemist       | "fortepiano"     | "the chemist"       | "Camphor Stairs"   | :long        | 180
  printer       | "spinet"         | "the printer"       | "Inkwell Alley"    | :short       | 180
  brewer        | "fortepiano"     | "the brewer"        | "Malt Walk"        | :long        | 200
  dentist       | "square piano"   | "the dentist"       | "Pearl Steps"      | :long        | 210
  hatter        | "upright"        | "the hatter"        | "Beaver Rise"      | :short       | 220
  draper        | "fortepiano"     | "the draper"        | "Linen Lane"       | :long        | 180
  tanner        | "cottage piano"  | "the tanner"        | "Oak Bark Twist"   | :short       | 190
  joiner        | "square piano"   | "the joiner"        | "Dovetail Stairs"  | :long        | 210
  vintner       | "cottage piano"  | "the vintner"       | "Cork Wynd"        | :short       | 190
  jeweler       | "spinet"         | "the jeweler"       | "Garnet Walk"      | :short       | 180
  teacher       | "square piano"   | "the teacher"       | "Slate Steps"      | :long        | 210
  notary        | "fortepiano"     | "the notary"        | "Quill Rise"       | :long        | 190
  farrier       | "cottage piano"  | "the farrier"       | "Horseshoe Lane"   | :short       | 200
  chandler      | "fortepiano"     | "the chandler"      | "Candle Hill"      | :long        | 190
  beekeeper     | "cottage piano"  | "the beekeeper"     | "Honey Wynd"       | :short       | 200
  locksmith     | "pianola"        | "the locksmith"     | "Latchkey Alley"   | :short       | 280
  clockmaker    | "baby grand"     | "the clockmaker"    | "Pendulum Cross"   | :short       | 360
  bookbinder    | "square piano"   | "the bookbinder"    | "Vellum Court"     | :long        | 240
  fishmonger    | "pianola"        | "the fishmonger"    | "Herring Twist"    | :short       | 260
  innkeeper     | "pianola"        | "the innkeeper"     | "Tankard Bend"     | :short       | 260
  midwife       | "upright"        | "the midwife"       | "Cradle Place"     | :short       | 220
  librarian     | "upright"        | "the librarian"     | "Folio Court"      | :short       | 240
  organist      | "square piano"   | "the organist"      | "Bellows Bend"     | :long        | 260
  sculptor      | "spinet"         | "the sculptor"      | "Marble Fork"      | :short       | 200
  painter       | "orchestrion"    | "the painter"       | "Ochre Wynd"       | :short       | 440
  poet          | "parlor grand"   | "the poet"          | "Sonnet Court"     | :long        | 280
  judge         | "parlor grand"   | "the judge"         | "Gavel Cross"      | :long        | 320
  banker        | "square piano"   | "the banker"        | "Guinea Alley"     | :long        | 240
  architect     | "baby grand"     | "the architect"     | "Gable Cross"      | :short       | 320
  astronomer    | "spinet"         | "the astronomer"    | "Comet Turn"       | :short       | 200
  botanist      | "baby grand"     | "the botanist"      | "Fern Cross"       | :short       | 340
  surgeon       | "parlor grand"   | "the surgeon"       | "Lancet Steps"     | :long        | 320
  optician      | "parlor grand"   | "the optician"      | "Prism Cross"      | :long        | 320
  plumber       | "parlor grand"   | "the plumber"       | "Gutter Alley"     | :long        | 340
  roofer        | "parlor grand"   | "the roofer"        | "Chimney Hill"     | :long        | 300
  mason         | "upright"        | "the mason"         | "Chisel Square"    | :short       | 220
  blacksmith    | "baby grand"     | "the blacksmith"    | "Anvil Cross"      | :short       | 360
  goldsmith     | "pianola"        | "the goldsmith"     | "Crucible Court"   | :short       | 300
  wheelwright   | "baby grand"     | "the wheelwright"   | "Axle Steps"       | :short       | 340
  upholsterer   | "upright"        | "the upholsterer"   | "Velvet Alley"     | :short       | 220
  confectioner  | "parlor grand"   | "the confectioner"  | "Toffee Cross"     | :long        | 280
  cheesemonger  | "orchestrion"    | "the cheesemonger"  | "Rennet Turn"      | :short       | 440
  ironmonger    | "parlor grand"   | "the ironmonger"    | "Tack Stairs"      | :long        | 280
  milliner      | "orchestrion"    | "the milliner"      | "Ribbon Bend"      | :short       | 440
  gardener      | "orchestrion"    | "the gardener"      | "Quince Cross"     | :short       | 440
  ferryman      | "upright"        | "the ferryman"      | "Tiller Court"     | :short       | 240
  postmistress  | "parlor grand"   | "the postmistress"  | "Penny Wynd"       | :long        | 300
  stationmaster | "baby grand"     | "the stationmaster" | "Signal Square"    | :short       | 400
  auctioneer    | "parlor grand"   | "the auctioneer"    | "Bargain Place"    | :long        | 340
  photographer  | "baby grand"     | "the photographer"  | "Shutter Court"    | :short       | 400
  mapmaker      | "cottage piano"  | "the mapmaker"      | "Compass Wynd"     | :short       | 200
  toymaker      | "spinet"         | "the toymaker"      | "Marionette Place" | :short       | 200
  engraver      | "square piano"   | "the engraver"      | "Copper Wynd"      | :long        | 260
  dyer          | "concert grand"  | "the dyer"          | "Indigo Alley"     | :long        | 400
  ropemaker     | "concert grand"  | "the ropemaker"     | "Hemp Lane"        | :long        | 360
  soprano       | "parlor grand"   | "the soprano"       | "Lark Square"      | :long        | 280
  tenor         | "concert grand"  | "the tenor"         | "Linnet Stairs"    | :long        | 420
  conductor     | "parlor grand"   | "the conductor"     | "Baton Alley"      | :long        | 280
  composer      | "pianola"        | "the composer"      | "Minuet Well"      | :short       | 270
  choirmaster   | "baby grand"     | "the choirmaster"   | "Psalter Fork"     | :short       | 390
  ballerina     | "baby grand"     | "the ballerina"     | "Slipper Place"    | :short       | 360
  magician      | "baby grand"     | "the magician"      | "Rabbit Court"     | :short       | 390
  acrobat       | "imperial grand" | "the acrobat"       | "Tumbler Cross"    | :long        | 450
  novelist      | "pianola"        | "the novelist"      | "Chapter Twist"    | :short       | 270
  professor     | "imperial grand" | "the professor"     | "Owl Cross"        | :long        | 450
  inventor      | "baby grand"     | "the inventor"      | "Cog Fork"         | :short       | 390
  explorer      | "baby grand"     | "the explorer"      | "Sextant Twist"    | :short       | 330
  admiral       | "parlor grand"   | "the admiral"       | "Anchor Fork"      | :long        | 320
  colonel       | "orchestrion"    | "the colonel"       | "Bugle Turn"       | :short       | 450
  bishop        | "parlor grand"   | "the bishop"        | "Crozier Court"    | :long        | 300
  abbess        | "concert grand"  | "the abbess"        | "Cloister Cross"   | :long        | 360
  duchess       | "pianola"        | "the duchess"       | "Coronet Square"   | :short       | 300
  count         | "orchestrion"    | "the count"         | "Raven Wynd"       | :short       | 480
  baroness      | "imperial grand" | "the baroness"      | "Ermine Alley"     | :long        | 480
  ambassador    | "orchestrion"    | "the ambassador"    | "Embassy Wynd"     | :short       | 420
  governor      | "parlor grand"   | "the governor"      | "Charter Fork"     | :long        | 320
  magistrate    | "orchestrion"    | "the magistrate"    | "Bailiff Bend"     | :short       | 420
  treasurer     | "orchestrion"    | "the treasurer"     | "Coffer Turn"      | :short       | 480
  curator       | "concert grand"  | "the curator"       | "Amber Well"       | :long        | 420
  archivist     | "upright"        | "the archivist"     | "Scroll Square"    | :short       | 240
  bellringer    | "upright"        | "the bellringer"    | "Belfry Turn"      | :short       | 240
  falconer      | "baby grand"     | "the falconer"      | "Kestrel Court"    | :short       | 330
  hermit        | "baby grand"     | "the hermit"        | "Thistle Bend"     | :short       | 360
  widow         | "imperial grand" | "the widow"         | "Willow Turn"      | :long        | 480
  tuner         | "orchestrion"    | "the tuner"         | "Octave Place"     | :short       | 450
}

pub fn Order.number(self) -> Int { Int(self) + 1 }

pub fn Order.following(self) -> Order { Order.all[@number() % Order.all.size] }

pub type Grade = easy | tricky | fiendish

table grade_of(number: Int) -> Grade {
  1 or 5..=30      => :easy
  2..=4 or 31..=70 => :tricky
  else             => :fiendish
}

pub fn Order.grade(self) -> Grade { grade_of(@number()) }

pub fn Order.street(self) -> read Street {
  // No piano is too light for its stairs. With six carriers, a step down is still worth two kilos.
  claim 12 * (8 + result.steps) <= @weight

  @layout().street
}

pub fn Order.start(self) -> Pose { @layout().start }

pub fn Order.errands(self) -> List<Errand> { @layout().errands }

// ## Layouts

// These are worked out as the program is built.
const all_layouts: List<Layout> = Order.all.map(order => lay_out(order))

fn Order.layout(self) -> read Layout { all_layouts[Int(self)] }

fn Order.from_recipe(self, recipe: Str) -> Layout { Layout(recipe, @number()) }

table lay_out(order: Order) -> Layout {
  :baker         => drawn_layouts.cobblers_lane
  :doctor        => drawn_layouts.laundry_steps
  :priest        => drawn_layouts.crooked_alley
  :mayor         => drawn_layouts.fountain_square
  :tailor        => order.from_recipe("cellar slanting_stairs~ parapet")
  :grocer        => order.from_recipe("cellar~ 5x4 slant 5x2 ramp")
  :butcher       => order.from_recipe("side_court 4x2 promenade~")
  :florist       => order.from_recipe("timber_yard 3x2~ belvedere")
  :cooper        => order.from_recipe("slipway~ 3x2 halt")
  :barber        => order.from_recipe("side_court~ slanting_stairs~ turnstile~")
  :potter        => order.from_recipe("quay 5x4 forked_square~ 3x2~ ramp~")
  :weaver        => order.from_recipe("coach_yard slanting_stairs parapet")
  :miller        => order.from_recipe("quay~ 5x3~ turnstile~")
  :glazier       => order.from_recipe("cellar 4x2 shelf 5x4 turnstile~")
  :saddler       => order.from_recipe("timber_yard 3x2 toll_gate~ slanting_stairs~ belvedere")
  :chemist       => order.from_recipe("cellar 3x7 halt~")
  :printer       => order.from_recipe("side_court 4x2 zigzag~ 5x2 parapet")
  :brewer        => order.from_recipe("quay 5x2~ belvedere~")
  :dentist       => order.from_recipe("coach_yard~ 5x2 landing~ 4x2 halt~")
  :hatter        => order.from_recipe("cellar slanting_stairs~ promenade~")
  :draper        => order.from_recipe("timber_yard 4x2 jog 4x2 promenade")
  :tanner        => order.from_recipe("gatehouse 3x3~ chicane~ 4x3 terrace")
  :joiner        => order.from_recipe("timber_yard~ 5x2 terrace")
  :vintner       => order.from_recipe("slipway~ 3x2~ slant 4x3 promenade~")
  :jeweler       => order.from_recipe("dogleg~ 3x7 parapet")
  :teacher       => order.from_recipe("coach_yard 4x2 ramp")
  :notary        => order.from_recipe("gatehouse~ 4x3 terrace~")
  :farrier       => order.from_recipe("dogleg~ 3x3~ belvedere")
  :chandler      => order.from_recipe("timber_yard 4x4 ramp~")
  :beekeeper     => order.from_recipe("slipway 5x3~ switchback 3x3~ belvedere")
  :locksmith     => order.from_recipe("dogleg 5x7 zigzag 2x2 terrace~")
  :clockmaker    => order.from_recipe("side_court~ 5x5 forked_lanes~ 4x2 belvedere~")
  :bookbinder    => order.from_recipe("cellar~ 3x4 market 4x2 ramp")
  :fishmonger    => order.from_recipe("quay 5x6 toll_gate~ 3x7 parapet~")
  :innkeeper     => order.from_recipe("cellar~ 2x3 wicket 4x4 belvedere")
  :midwife       => order.from_recipe("side_court 4x5 fountain_court~ 5x4 turnstile")
  :librarian     => order.from_recipe("dogleg 4x3 market~ 5x2~ hairpin~ 4x2 halt")
  :organist      => order.from_recipe("cellar~ 4x3 switchback 3x5 belvedere~")
  :sculptor      => order.from_recipe("timber_yard~ 4x2 forked_stairs~ 4x3 ramp")
  :painter       => order.from_recipe("dogleg~ 4x3 crooked_way~ slanting_stairs~ turnstile~")
  :poet          => order.from_recipe("slipway 4x2 fountain_court~ slanting_stairs~ terrace~")
  :judge         => order.from_recipe("gatehouse 3x5~ forked_square~ 3x3 halt~")
  :banker        => order.from_recipe("timber_yard~ 4x4 crooked_way 5x6~ halt~")
  :architect     => order.from_recipe("slipway 3x6~ forked_stairs 3x2 parapet")
  :astronomer    => order.from_recipe("coach_yard~ 4x2 shelf 4x5 promenade")
  :botanist      => order.from_recipe("dogleg~ 5x3~ kinked_fork 3x3~ promenade")
  :surgeon       => order.from_recipe("side_court~ 5x2~ jog~ 5x6 ramp")
  :optician      => order.from_recipe("cellar 5x2 forked_lanes 3x4~ promenade")
  :plumber       => order.from_recipe("timber_yard~ 4x5 crooked_way~ 4x6 terrace~")
  :roofer        => order.from_recipe("cellar 3x3~ landing~ 4x7 terrace")
  :mason         => order.from_recipe("slipway 4x3 horse_trough 4x3 ramp")
  :blacksmith    => order.from_recipe("dogleg 3x4 forked_square~ 4x4 belvedere~")
  :goldsmith     => order.from_recipe("well_yard 4x4 crooked_way~ 4x4 parapet~")
  :wheelwright   => order.from_recipe("quay~ slanting_stairs jog~ 3x3 halt~")
  :upholsterer   => order.from_recipe("dogleg 2x2 slant 5x4 terrace")
  :confectioner  => order.from_recipe("coach_yard 5x3 forked_square 5x2 turnstile~")
  :cheesemonger  => order.from_recipe("cellar 4x3 hairpin 5x5 parapet")
  :ironmonger    => order.from_recipe("coach_yard 3x7~ jog~ 4x2 terrace~")
  :milliner      => order.from_recipe("gatehouse~ 5x3~ switchback~ 4x3 parapet~")
  :gardener      => order.from_recipe("well_yard~ 5x2 kinked_fork 3x4 terrace~")
  :ferryman      => order.from_recipe("well_yard~ 4x6 chicane 2x6 belvedere~")
  :postmistress  => order.from_recipe("gatehouse~ 3x4~ slant 3x3~ turnstile")
  :stationmaster => order.from_recipe("well_yard 3x7~ zigzag 5x4~ halt")
  :auctioneer    => order.from_recipe("gatehouse~ 4x7 fountain_court 5x4 promenade~")
  :photographer  => order.from_recipe("well_yard~ 3x7 landing~ 5x5 ramp~")
  :mapmaker      => order.from_recipe("slipway 4x3 shelf 3x5~ halt")
  :toymaker      => order.from_recipe("quay 4x2 horse_trough~ 3x2 turnstile~")
  :engraver      => order.from_recipe("quay 3x3 slant~ 4x4 belvedere")
  :dyer          => order.from_recipe("slipway~ 3x6~ jog 5x5 promenade~")
  :ropemaker     => order.from_recipe("timber_yard 4x6 landing~ 3x7 turnstile")
  :soprano       => order.from_recipe("quay 3x6 market~ 2x4 promenade")
  :tenor         => order.from_recipe("coach_yard~ 3x2 landing~ 3x5 belvedere~")
  :conductor     => order.from_recipe("slipway~ 4x6 zigzag 3x2 belvedere~")
  :composer      => order.from_recipe("cellar 3x6 horse_trough~ 3x5~ terrace")
  :choirmaster   => order.from_recipe("dogleg~ 3x6~ forked_lanes 3x6 ramp")
  :ballerina     => order.from_recipe("quay 3x3 fountain_court~ 3x4~ terrace")
  :magician      => order.from_recipe("well_yard 4x5 fountain_court~ 3x2~ ramp~")
  :acrobat       => order.from_recipe("gatehouse 4x6 forked_lanes~ 4x5 halt")
  :novelist      => order.from_recipe("side_court~ 3x3~ chicane 3x4 halt")
  :professor     => order.from_recipe("gatehouse slanting_stairs kinked_fork 3x2~ belvedere~")
  :inventor      => order.from_recipe("slipway~ 3x5 forked_lanes 3x5~ turnstile")
  :explorer      => order.from_recipe("side_court~ 3x2 hairpin 3x4 ramp")
  :admiral       => order.from_recipe("gatehouse 4x3 kinked_fork 4x3 ramp~")
  :colonel       => order.from_recipe("timber_yard~ 4x4 shelf 3x7~ parapet~")
  :bishop        => order.from_recipe("side_court~ 4x5 market 4x5 terrace~")
  :abbess        => order.from_recipe("quay~ 4x2 forked_stairs~ 3x5 halt~")
  :duchess       => order.from_recipe("well_yard 3x2 toll_gate~ 3x5~ jog~ 3x2~ turnstile~")
  :count         => order.from_recipe("slipway 3x3~ toll_gate~ 3x2~ ramp~")
  :baroness      => order.from_recipe("gatehouse 4x3 zigzag~ 4x2 promenade")
  :ambassador    => order.from_recipe("side_court~ 4x4 slant~ 3x3~ belvedere")
  :governor      => order.from_recipe("gatehouse~ 4x3 forked_stairs~ 3x6 turnstile")
  :magistrate    => order.from_recipe("timber_yard~ 3x6~ switchback 3x3 promenade")
  :treasurer     => order.from_recipe("dogleg~ 4x2 toll_gate 3x4 hairpin 3x3~ halt")
  :curator       => order.from_recipe("coach_yard 2x2 market~ 4x5 turnstile")
  :archivist     => order.from_recipe("coach_yard~ 2x4 horse_trough 3x7 parapet~")
  :bellringer    => order.from_recipe("quay 2x2 wicket 2x2 chicane~ 3x4~ parapet")
  :falconer      => order.from_recipe("well_yard 3x2 wicket~ 3x4~ hairpin 3x2 promenade")
  :hermit        => order.from_recipe("dogleg~ 3x2~ wicket~ 3x3~ chicane 2x3 turnstile~")
  :widow         => order.from_recipe("coach_yard~ 3x3 switchback~ 4x6 halt")
  :tuner         => order.from_recipe("well_yard 3x2 hairpin 4x3 wicket~ 4x5 terrace~")
}
