// A turn's length, as the board and a farm's page both show it.
import ../../share/turn_length { TurnLength }
import ./sums { Sum }
import ./wording

// What the hours of a turn are spent on.
pub view LengthParts(length: TurnLength, goal: Size) {
  <LengthBar length={length} longest={length.total()}/>
  <dl class="sums">
    <Sum label="Travel to the gate" swatch="travel" figure={wording.length(length.travel)}/>
    <Sum label="Watering" swatch="delivered" figure={wording.length(length.watering)}/>
    <Sum
      label="Making up for seepage"
      swatch="lost"
      figure={wording.length(length.making_up_seepage)}
    />
    if length.caught > 0 {
      <Sum
        label="Saved by catching {wording.volume(length.caught)}"
        figure="−{wording.length(length.saved)}"
      />
    }
    <Sum
      class="total"
      label="A turn of {wording.volume(goal)}"
      figure={wording.length(length.total())}
    />
  </dl>
}

// The time that a catch saves comes off the start of the bar.
pub view LengthBar(length: TurnLength, longest: Int) {
  live seepage = min(length.making_up_seepage, length.total())
  live watering = min(length.watering, length.total() - @seepage)
  live travel = length.total() - @seepage - @watering

  <div class="meter thick">
    <span class="travel" style.width="{wording.percent_of(@travel, longest)}%"></span>
    <span class="delivered" style.width="{wording.percent_of(@watering, longest)}%"></span>
    <span class="lost" style.width="{wording.percent_of(@seepage, longest)}%"></span>
  </div>
}
