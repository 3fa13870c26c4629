<svg xmlns="http://www.w3.org/2000/svg" viewBox="0 0 48 48"><rect width="48" height="48" rx="10" fill="#262156"/><path d="M25 8A16 16 0 1 0 39 30A14 14 0 0 1 25 8Z" fill="#ffd37a"/></svg>
