.echo { display: block; color: var(--rose); font-size: 0.9rem; font-style: italic }
