.pin, .caption { position: absolute; pointer-events: none }

.pin {
  width: 10px;
  height: 10px;
  border: 2px solid white;
  border-radius: 50%;
  background: #3a2a1c;
  translate: -50% -50%;
}

.caption {
  width: max-content;
  max-width: 16rem;
  margin: 0;
  padding: 0.35rem 0.65rem;
  border-radius: 8px;
  background: #fffdf7;
  color: #3a2a1c;
  box-shadow: 0 2px 10px #0005;
}
