.wide p { max-width: 40rem; margin-block: 0.5rem 2rem; line-height: 1.6 }
