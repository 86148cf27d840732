<svg xmlns="http://www.w3.org/2000/svg" viewBox="0 0 16 16"><path d="M0 0h16v16H0z" fill="#e8e4dd"/><path d="M16 0v16H0z" fill="#181c28"/><circle cx="8" cy="8" r="5" fill="gray"/></svg>
