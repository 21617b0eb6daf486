// One line in a `<dl class="sums">`. A swatch ties it to its part of the bar above.
pub view Sum(label: Str, figure: Str, swatch: Literal? = none, ...div) {
  <div ...>
    <dt>
      if swatch is some(color) { <i class="swatch {color}"></i> }
      {label}
    </dt>
    <dd>{figure}</dd>
  </div>
}
