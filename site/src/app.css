.toolbar {
  display: flex;
  flex-wrap: wrap-reverse;
  align-items: center;
  justify-content: space-between;
  gap: 0.5rem 2rem;
}

.screen { padding: 0 }
