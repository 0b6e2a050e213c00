// The yellow shell on blue that marks the way to Santiago.
pub view Scallop() {
  <svg class="scallop" viewBox="0 0 32 32" aria-hidden="true">
    <rect width="32" height="32" rx="6"/>
    <path d="M6 16H27M6 16 25.5 10.5M6 16l19.5 5.5M6 16 21.5 6.5M6 16l15.5 9.5M6 16l9-11M6 16l9 11"/>
  </svg>
}
