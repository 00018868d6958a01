// A sleeping tortoise, 64 wide and 36 high, to draw inside an <svg>.
pub view Tortoise() {
  <g stroke-linecap="round" stroke-linejoin="round">
    <path d="M8 27 1 31 10 31Z" fill="#a9b478"/>
    <rect x="11" y="26" width="9" height="10" rx="4" fill="#a9b478"/>
    <rect x="35" y="26" width="9" height="10" rx="4" fill="#a9b478"/>
    <path d="M46 22Q52 16 58 18 64 20 63 26 62 31 46 30Z" fill="#a9b478"/>
    <path d="M55 23Q57 25 59 23" fill="none" stroke="#3c3a22" stroke-width="1.2"/>
    <path d="M6 28Q7 2 28 2 49 2 50 28Z" fill="#7c6236"/>
    <path
      d="M22 11H34L38 19 33 27M22 11 18 19 23 27M22 11 19 4.5M34 11 37 4.5M38 19H48M18 19H8"
      fill="none"
      stroke="#d9b96c"
      stroke-width="1.5"
    />
    <path d="M6 28H50" stroke="#c7a455" stroke-width="4"/>
  </g>
}
