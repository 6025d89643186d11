.alert { display: flex; gap: 0.75rem; align-items: center; justify-content: center; margin: 0; padding: 0.25rem 0.8rem; border-radius: 0 }
button { flex: none }
