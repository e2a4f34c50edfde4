// The background task that charts a street the first time that a hint is wanted there. The work is
// done on other threads, so only those who asked have to wait for it.
import cores
import shared_state
import tasks
import ./chart { Chart }
import ./moves { Repertoire }
import ./orders { Order }
import ./town { Shared }

pub fn run() {
  var repertoire: Repertoire? = none
  while town.chart_wanted.wait_until(forever, () => not wanted().is_empty()) {
    if repertoire is none { repertoire = cores.compute(Repertoire.new) }
    known = repertoire else return
    orders = shared_state.change(Shared, (state, _) => state.take_wanted_charts())
    tasks.isolated(() => chart_all(orders, known)) catch why {
      Log.line("can't chart a street: {why}")
    }
  }
}

fn wanted() -> List<Order> { shared_state.read(Shared, state => state.wanted_charts) }

fn chart_all(orders: [Order], repertoire: Repertoire) {
  charts = cores.map(orders, order => Chart(order, repertoire))
  shared_state.change(Shared, (state, tx) => state.file_charts(edit tx, charts))
}
