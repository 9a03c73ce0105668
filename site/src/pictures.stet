// Drawings of what stands along a line. Each has the ground along its bottom edge.
import ../../share/line { Kind }

pub type Landmark = exchange | point(Kind) | house

pub view Picture(landmark: Landmark) {
  <svg viewBox="0 0 64 72" aria-hidden="true">
    match landmark {
      :exchange => {
        <path class="bare" d="M46 26V6M41 11h10M43 16h6"/>
        <path class="brick" d="M7 30h50v42H7z"/>
        <path class="steel" d="M4 25h56v6H4zM26 56h12v16H26z"/>
        <path class="lit" d="M13 38h8v11h-8zM28 38h8v11h-8zM43 38h8v11h-8z"/>
      }
      :point(:cabinet) => {
        <path class="green" d="M13 39h38v29H13zM11 34h42v5H11z"/>
        <path class="steel" d="M10 68h44v4H10z"/>
        <path class="bare" d="M32 39v29M28 53v5M36 53v5M18 45h9M37 45h9"/>
      }
      :point(:manhole) => {
        <path class="bare" d="M12 72V44M52 72V44"/>
        <path class="lit" d="M8 46h48v8H8z"/>
        <path class="bare" d="M18 54l6-8M29 54l6-8M40 54l6-8"/>
        <path class="steel" d="M17 72l3-6h24l3 6z"/>
      }
      :point(:pedestal) => {
        <path class="green" d="M23 72V48a9 9 0 0 1 18 0v24z"/>
        <path class="bare" d="M23 63h18"/>
        <path class="lit" d="M29 49h6v7h-6z"/>
      }
      :point(:pole) => {
        <path class="bare" d="M20 16l12 13l12-13"/>
        <path class="wood" d="M29.5 3h5v69h-5z"/>
        <path class="wood" d="M12 12h40v4H12z"/>
        <path class="steel" d="M15 7h4v5h-4zM45 7h4v5h-4zM27 36h10v12H27z"/>
      }
      :house => {
        <path class="plaster" d="M11 45h42v27H11zM43 24h6v14h-6z"/>
        <path class="brick" d="M5 46l27-24l27 24z"/>
        <path class="wood" d="M18 54h10v18H18z"/>
        <path class="lit" d="M35 54h11v10H35z"/>
      }
    }
  </svg>
}
