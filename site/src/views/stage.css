.stage {
  width: min(100%, max(20rem, 100dvh - 10rem));
  margin-inline: auto;

  @media (width >= 56rem) { position: sticky; top: 1rem; }
}

footer { display: flex; align-items: center; gap: 0.5rem; margin-top: 0.6rem; }
footer p { flex: 1; font-size: 1.05rem; }
.tools { display: flex; }
