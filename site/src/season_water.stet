// Where the season's supply has gone.
import ../../share/ditch { Books }
import ../../src/board { SupplyNotice }
import ./sums { Sum }
import ./wording

pub view SeasonWater(books: Books, notices: [SupplyNotice]) {
  live figures = books.in_acre_feet()

  <section class="card stack season-water">
    <h2>"The season's water"</h2>
    <div class="meter thick">
      <span
        class="delivered"
        style.width="{wording.percent_of(books.delivered, books.supply)}%"
      ></span>
      <span class="lost" style.width="{wording.percent_of(books.lost, books.supply)}%"></span>
    </div>
    <dl class="sums across">
      <Sum label="Delivered" swatch="delivered" figure={wording.figure(@figures.0)}/>
      <Sum label="Lost on the way" swatch="lost" figure={wording.figure(@figures.1)}/>
      <Sum label="Still unshared" swatch="unshared" figure={wording.figure(@figures.2)}/>
      <Sum class="total" label="Supply, in acre-feet" figure={wording.acre_feet(books.supply)}/>
    </dl>
    for i, notice in notices key i {
      <p class="notice">
        <b>
          if notice.supply < notice.was { "Cut" } else { "Raised" }
          " from {notice.was.with_commas()} to {notice.supply.with_commas()}"
        </b>
        " on {wording.date_and_time(notice.at)}. {notice.reason}"
      </p>
    }
  </section>
}
