summary { font-weight: 700 }
ol { display: grid; gap: 0.5rem; margin-block: 0.75rem }
ol, p { max-width: 48rem }
