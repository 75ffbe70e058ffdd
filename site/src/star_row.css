span { color: #54493f }
b { color: var(--amber); font-weight: inherit }
