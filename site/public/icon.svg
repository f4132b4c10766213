<svg xmlns="http://www.w3.org/2000/svg" viewBox="-54 -50 108 108">
  <path d="M-40-36Q0-52 40-36C46 10 28 54 0 54S-46 10-40-36Z" fill="#f7d44c"/>
  <path d="M-29-6Q-18-26-7-6ZM29-6Q18-26 7-6ZM-24 14H24Q18 40 0 40T-24 14Z" fill="#24101a"/>
</svg>
