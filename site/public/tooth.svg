<svg xmlns="http://www.w3.org/2000/svg" viewBox="-20 -20 40 40"><path fill="#fff" stroke="#382a45" stroke-width="3" stroke-linejoin="round" d="M0-13C6-19 17-17 17-6C17 2 13 4 12 12C11 19 5 19 4 12C3 6-3 6-4 12C-5 19-11 19-12 12C-13 4-17 2-17-6C-17-17-6-19 0-13Z"/></svg>
