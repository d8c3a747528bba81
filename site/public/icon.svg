<svg xmlns="http://www.w3.org/2000/svg" viewBox="0 0 32 32">
  <circle cx="16" cy="16" r="16" fill="#f9d97f"/>
  <path d="M9 16c0-9 14-9 14 0Z" fill="#fffdf7"/>
  <path d="M6 15h20q0 5-4 7q2 2 2 6H8q0-4 2-6q-4-2-4-7Z" fill="#8a5632"/>
</svg>
