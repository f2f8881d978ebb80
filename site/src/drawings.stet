// A picture for each kind of property. style.css has their colors.
import ../../share/listing { Kind }

pub view Drawing(kind: Kind) {
  <svg
    class="drawing"
    viewBox="0 0 320 130"
    preserveAspectRatio="xMidYMax slice"
    aria-hidden="true"
  >
    <circle class="sun" cx="262" cy="34" r="15"/>
    <path class="far" d="M0 92Q70 62 150 86T320 76V130H0Z"/>
    <path class="near" d="M0 108Q150 94 320 108V130H0Z"/>
    match kind {
      :building => <Building/>
      :plot => <Plot/>
    }
  </svg>
}

view Building() {
  <Tree x={78}/>
  <path class="roof" d="M186 30h10v26h-10Z"/>
  <path class="wall" d="M118 64h90v46h-90Z"/>
  <path class="roof" d="M109 66l22-28h64l22 28Z"/>
  <path class="roof" d="M155 110V88a8 8 0 0 1 16 0v22Z"/>
  <path class="sun" d="M129 77h15v17h-15ZM182 77h15v17h-15Z"/>
}

view Plot() {
  <Tree x={62}/>
  <Tree x={236}/>
  <path class="fence" d="M96 104h108M96 113h108M102 96v25M126 96v25M150 96v25M174 96v25M198 96v25"/>
}

view Tree(x: Int) {
  <rect class="roof" x={x - 2} y="82" width="4" height="27"/>
  <circle class="leaves" cx={x} cy="72" r="19"/>
}
