<svg xmlns="http://www.w3.org/2000/svg" viewBox="0 0 32 32">
  <path d="M5 14C-1 24 7 31 16 31S33 24 27 14Z" fill="#5a43a0"/>
  <path d="M3 15a4 4 0 0 1 6-4a5 5 0 0 1 8 0a5 5 0 0 1 7 0a4 4 0 0 1 5 4Z" fill="#a6f04a"/>
  <path d="M4 10Q13-2 27 6Z" fill="#b3acd6"/>
</svg>
