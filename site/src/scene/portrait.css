.portrait {
  flex: none;
  width: var(--portrait-size, 3.2rem);
  border-radius: 50%;
  box-shadow: 0 0 0 2px currentColor;
}
