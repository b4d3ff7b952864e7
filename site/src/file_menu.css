.title { max-width: 11rem; overflow: hidden; text-overflow: ellipsis; white-space: nowrap; }

.choices { display: grid; gap: 0.15rem; }
.choices label { margin-bottom: 0.5rem; }
.choices :global(button) { justify-content: start; color: var(--foreground); }

@media (width < 600px) {
  .title { max-width: 22vw; }
}
