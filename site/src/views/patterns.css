.charts {
  display: grid;
  grid-template-columns: repeat(auto-fit, minmax(min(21rem, 100%), 1fr));
  gap: 1.5rem 3rem;
}

.hands {
  display: flex;
  align-items: end;
  gap: 3px;
  margin: 0;
  padding: 0;
  font-size: 0.8rem;
}

.hands li {
  display: flex;
  flex: 1;
  flex-direction: column;
  justify-content: space-between;
  align-items: center;
  min-width: 0;
  height: 6.2rem;
  margin: 0;
  padding-block: 0.9rem 0.2rem;
  background: color-mix(in oklab, var(--finger) 28%, var(--card));
  border-radius: 2rem 2rem 0 0;
}

.hands :is(.left_little, .right_little) { height: 4.5rem }
.hands :is(.left_middle, .right_middle) { height: 7rem }
.hands .left_index { margin-right: calc(1rem - 3px) }
.hands .slow { box-shadow: inset 0 5px var(--slow) }
.hands small { font-size: 0.7rem }
.slow b { color: var(--primary-text) }
.palms { display: flex; gap: 1rem; font-size: 0.8rem }

.palms span {
  flex: 1;
  padding-block: 0.7rem;
  text-align: center;
  background: color-mix(in oklab, var(--plain) 50%, var(--card));
  border-radius: 0 0 2rem 2rem;
}

.track { background: linear-gradient(var(--input) 0 0) 30% / 1px 100% no-repeat }
.slow i { background: var(--slow) }
.findings { margin-top: 0.8rem }
.findings li::marker { color: var(--slow) }
