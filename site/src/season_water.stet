// Where the season's supply has gone.
import ../../share/ditch { Books }
import ../../share/units { AcreFeet }
import ../../src/board { SupplyNotice }
import ./wording

pub view SeasonWater(books: Books, notices: [SupplyNotice]) {
  live figures = books.in_acre_feet()

  <section class="card stack season-water">
    <h2>"The season's water"</h2>
    <div class="meter thick">
      <span
        class="delivered"
        style.width="{wording.percent_of(books.delivered, books.supply)}%"
      ></span>
      <span class="lost" style.width="{wording.percent_of(books.lost, books.supply)}%"></span>
    </div>
    <dl class="sums across">
      <Part label="Delivered" swatch="delivered" amount={@figures.0}/>
      <Part label="Lost on the way" swatch="lost" amount={@figures.1}/>
      <Part label="Still unshared" swatch="unshared" amount={@figures.2}/>
      <div class="total">
        <dt>"Supply, in acre-feet"</dt><dd>{wording.acre_feet(books.supply)}</dd>
      </div>
    </dl>
    for i, notice in notices key i {
      <p class="notice">
        <b>
          if notice.supply < notice.was { "Cut" } else { "Raised" }
          " from {notice.was.with_commas()} to {notice.supply.with_commas()}"
        </b>
        " on {wording.date_and_time(notice.at)}. {notice.reason}"
      </p>
    }
  </section>
}

view Part(label: Str, swatch: Literal, amount: AcreFeet) {
  <div><dt><i class="swatch {swatch}"></i>{label}</dt><dd>{wording.figure(amount)}</dd></div>
}
