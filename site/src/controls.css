.controls {
  display: flex;
  flex-wrap: wrap;
  align-items: center;
  justify-content: space-between;
  gap: 14px 24px;
}

.transport {
  display: flex;
  gap: 10px;
}

.transport button {
  height: 52px;
  padding-inline: 20px;
  border-radius: 26px;
  font-size: 1rem;
  font-weight: 600;
}

.go {
  min-width: 220px;
  border-color: var(--green);
  background: var(--green);
  color: #04200f;
  box-shadow: 0 0 28px #3dffa270;
}

.go.stop {
  background: transparent;
  color: var(--green);
  box-shadow: none;
}
