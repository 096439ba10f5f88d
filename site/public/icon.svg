<svg xmlns="http://www.w3.org/2000/svg" viewBox="0 0 32 32">
  <rect width="32" height="32" rx="7" fill="#15232a"/>
  <path d="M4 5h7v4H4zM4 23h7v4H4z" fill="#7f98a3"/>
  <path d="M4 10h13v3h11v6H17v3H4z" fill="#d9ae4c"/>
</svg>
