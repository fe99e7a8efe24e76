import ../animation
import ../game

pub view Candlestick() {
  <button
    class="plain candlestick"
    class.pulled={animation.pull_candlestick.running}
    disabled={not game.is_solved}
    on.click={animation.pull_candlestick()}
  >
    <svg viewBox="0 0 100 124" aria-hidden="true">
      <ellipse class="brass dull" cx="50" cy="108" rx="20" ry="14"/>
      <g class="arm">
        if game.is_solved {
          <circle class="halo" cx="50" cy="19" r="19"/>
          <path class="flame" d="M50 3 C57 14 58 20 55 25 C53 29 47 29 45 25 C42 20 45 13 50 3Z"/>
        }
        <path d="M50 25v7" stroke="#8a7a66" stroke-width="1.6"/>
        <path class="wax" d="M43 32q7 -3 14 0v9q3 6 0 9v18h-14v-25q-3 -6 0 -11Z"/>
        <path
          class="brass"
          d="M40 64h20l-2 9h12q-4 7 -16 8q4 6 0 11v14h-8v-14q-4 -5 0 -11q-12 -1 -16 -8h12Z"
        />
      </g>
      <circle class="brass" cx="50" cy="108" r="7"/>
    </svg>
    if game.is_solved { "Pull the candlestick" } else { "Stuck until the plans match" }
  </button>
}
